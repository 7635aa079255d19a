// Planning with --spares, through the whole program.
import server/scenarios { CommandResult, checkpoint, write_file }
import ./line { Line, break_at_ten }
import ./main { refused, send, with_export }

const six_oclock = "2027-01-07T06:00:00"

const busy_line = Line {
  slots: "F01,RES-10K,4200\nF02,CAP-100N,3000\nF03,MCU,1400\nF04,LED,50",
  job: "F01,30\nF02,6\nF03,1",
  rejects: "RES-10K,0.8\nCAP-100N,1.2\nMCU,0.05",
  spares: "R7,RES-10K,10000\nC1,CAP-100N,10000\nR2,RES-10K,10000\nR9,RES-10K,10000\nR4,RES-10K,10000",
  operators: ["Ann", "Bo"],
  boards_per_hour: "120",
  counted_at: "2027-01-07T05:50:00",
  start: six_oclock,
}

test "a busy slot gets a splice for each reel" with scenarios {
  busy_line.expect_plan(0, """
    Splice plan for Thu 7 Jan 2027 06:00:00 UTC to 14:00:00

    UNCOVERED: none

    SPLICES: 4
    From      To        Slot  Part      Runs out  New reel  Operator
    06:51:00  06:54:00  F01   RES-10K   06:59:00  R7        Ann
    09:36:00  09:39:00  F01   RES-10K   09:44:30  R2        Bo
    09:49:00  09:52:00  F02   CAP-100N  09:57:00  C1        Ann
    12:22:00  12:25:00  F01   RES-10K   12:30:00  R9        Bo

    NO SPLICE THIS SHIFT: 4
    Slot  Part      Runs out
    F01   RES-10K   15:15:00
    F03   MCU       17:29:30
    F02   CAP-100N  23:40:00
    F04   LED       not on this job

    """)
}

test "spares are only used if they're asked for" with scenarios {
  plan = """
    Splice plan for Thu 7 Jan 2027 06:00:00 UTC to 14:00:00
    Only the first runout of each slot is planned.

    UNCOVERED: none

    SPLICES: 2
    From      To        Slot  Part      Runs out  Operator
    06:51:00  06:54:00  F01   RES-10K   06:59:00  Ann
    09:49:00  09:52:00  F02   CAP-100N  09:57:00  Bo

    NO SPLICE THIS SHIFT: 2
    Slot  Part  Runs out
    F03   MCU   17:29:30
    F04   LED   not on this job

    """

  with_export(() => {
    busy_line.write_files()
    expect Line { ..busy_line, spares: none }.preview() == CommandResult { stdout: plan }
  })
}

// Which spare a runout takes.

test "a spare goes to the slot that runs out first, or is listed first" with scenarios {
  line = Line {
    slots: "B,RES,240\nA,RES,120\nC,CAP,600",
    job: "A,1\nB,1\nC,1",
    spares: "R1,RES,120\nR2,RES,1000",
    operators: ["Ann", "Bo"],
    start: six_oclock,
  }

  line.expect_plan(1, """
    Splice plan for Thu 7 Jan 2027 06:00:00 UTC to 14:00:00

    UNCOVERED: 1
    Slot  Part  Runs out  New reel  Why
    A     RES   10:00:00  none      no spare reel

    SPLICES: 2
    From      To        Slot  Part  Runs out  New reel  Operator
    07:52:00  07:55:00  A     RES   08:00:00  R1        Ann
    09:52:00  09:55:00  B     RES   10:00:00  R2        Bo

    NO SPLICE THIS SHIFT: 2
    Slot  Part  Runs out
    C     CAP   16:00:00
    B     RES   8 Jan 02:40:00

    """)
}

test "a spare that's too small for one slot is kept for another" with scenarios {
  line = Line {
    slots: "A,RES,600\nB,RES,450",
    job: "A,10\nB,1",
    spares: "R0,RES,0\nX1,OTHER,900\nR1,RES,80\nR2,RES,5000",
    start: six_oclock,
  }

  line.expect_plan(0, """
    Splice plan for Thu 7 Jan 2027 06:00:00 UTC to 14:00:00

    UNCOVERED: none

    SPLICES: 2
    From      To        Slot  Part  Runs out  New reel  Operator
    06:52:00  06:55:00  A     RES   07:00:00  R2        Ann
    13:22:00  13:25:00  B     RES   13:30:00  R1        Ann

    NO SPLICE THIS SHIFT: 2
    Slot  Part  Runs out
    B     RES   14:50:00
    A     RES   15:20:00

    """)
}

test "a missing spare is the first reason, and a runout with no time still takes one"
    with scenarios {
  line = Line {
    slots: "A,RES,2\nB,CAP,0\nC,RES,60",
    spares: "R1,RES,100\nR2,RES,500",
    start: six_oclock,
  }

  line.expect_plan(1, """
    Splice plan for Thu 7 Jan 2027 06:00:00 UTC to 14:00:00

    UNCOVERED: 2
    Slot  Part  Runs out  New reel  Why
    B     CAP   06:00:00  none      no spare reel
    A     RES   06:02:00  R1        too soon to splice

    SPLICES: 1
    From      To        Slot  Part  Runs out  New reel  Operator
    06:52:00  06:55:00  C     RES   07:00:00  R2        Ann

    NO SPLICE THIS SHIFT: 1
    Slot  Part  Runs out
    C     RES   15:20:00

    """)
}

test "a spare is passed over if it would need a splice too near the end of the shift"
    with scenarios {
  line = Line {
    slots: "A,RES,478",
    spares: "R1,RES,22\nR2,RES,1000",
    operators: ["Ann", "Bo"],
    start: six_oclock,
  }

  line.expect_plan(0, """
    Splice plan for Thu 7 Jan 2027 06:00:00 UTC to 14:00:00

    UNCOVERED: none

    SPLICES: 1
    From      To        Slot  Part  Runs out  New reel  Operator
    13:50:00  13:53:00  A     RES   13:58:00  R2        Ann

    NO SPLICE THIS SHIFT: 1
    Slot  Part  Runs out
    A     RES   8 Jan 06:38:00

    """)
}

test "a runout is uncovered if its reel starts feeding too near the end of the shift"
    with scenarios {
  line = Line {
    slots: "A,RES,478",
    spares: "R1,RES,22\nR2,RES,23",
    operators: ["Ann", "Bo"],
    start: six_oclock,
  }

  line.expect_plan(1, """
    Splice plan for Thu 7 Jan 2027 06:00:00 UTC to 14:00:00

    UNCOVERED: 1
    Slot  Part  Runs out  New reel  Why
    A     RES   14:20:00  R2        no operator is free in time

    SPLICES: 1
    From      To        Slot  Part  Runs out  New reel  Operator
    13:50:00  13:53:00  A     RES   13:58:00  R1        Ann

    NO SPLICE THIS SHIFT: none

    """)
}

test "a spare is passed over if it would need a splice in the break" with scenarios {
  line = Line { slots: "F1,P1,59", spares: "R1a,P1,15\nR1b,P1,900", crew_break: break_at_ten }
  line.expect_plan(0, """
    Splice plan for Thu 7 Jan 2027 09:00:00 UTC to 14:00:00
    Break: 10:00:00 to 10:30:00

    UNCOVERED: none

    SPLICES: 1
    From      To        Slot  Part  Runs out  New reel  Operator
    09:51:00  09:54:00  F1    P1    09:59:00  R1b       Ann

    NO SPLICE THIS SHIFT: 1
    Slot  Part  Runs out
    F1    P1    8 Jan 00:59:00

    """)
}

// F1's first spare leaves a window with no time to spare, both of F2's leave none, and F3's first
// is passed over and then used.
test "any window will do for a spare, and if none leaves one the first is taken" with scenarios {
  line = Line {
    slots: "F1,P1,57\nF2,P2,58\nF3,P3,70",
    spares: "R1a,P1,12\nR1b,P1,900\nR2a,P2,20\nR2b,P2,25\nR3a,P3,23\nR3b,P3,24\nR3c,P3,900",
    operators: ["Ann", "Bo", "Cy"],
    crew_break: break_at_ten,
  }

  line.expect_plan(1, """
    Splice plan for Thu 7 Jan 2027 09:00:00 UTC to 14:00:00
    Break: 10:00:00 to 10:30:00

    UNCOVERED: 1
    Slot  Part  Runs out  New reel  Why
    F2    P2    10:18:00  R2b       no operator is free in time

    SPLICES: 6
    From      To        Slot  Part  Runs out  New reel  Operator
    09:49:00  09:52:00  F1    P1    09:57:00  R1a       Ann
    09:50:00  09:53:00  F2    P2    09:58:00  R2a       Bo
    09:57:00  10:00:00  F1    P1    10:09:00  R1b       Cy
    09:57:00  10:00:00  F3    P3    10:10:00  R3b       Ann
    10:30:00  10:33:00  F3    P3    10:34:00  R3a       Bo
    10:49:00  10:52:00  F3    P3    10:57:00  R3c       Cy

    NO SPLICE THIS SHIFT: 2
    Slot  Part  Runs out
    F1    P1    8 Jan 01:09:00
    F3    P3    8 Jan 01:57:00

    """)
}

// Where a splice goes.

test "a backlog is done most urgent first, as without spares" with scenarios {
  line = Line {
    slots: "F1,P1,10\nF2,P2,10\nF3,P3,10",
    spares: "R1,P1,900\nR2,P2,900\nR3,P3,900",
    spans: "--margin 360s",
  }

  line.expect_plan(0, """
    Splice plan for Thu 7 Jan 2027 09:00:00 UTC to 14:00:00

    UNCOVERED: none

    SPLICES: 3
    From      To        Slot  Part  Runs out  New reel  Operator
    09:00:00  09:03:00  F1    P1    09:10:00  R1        Ann
    09:03:00  09:06:00  F2    P2    09:10:00  R2        Ann
    09:06:00  09:09:00  F3    P3    09:10:00  R3        Ann

    NO SPLICE THIS SHIFT: 3
    Slot  Part  Runs out
    F1    P1    8 Jan 00:10:00
    F2    P2    8 Jan 00:10:00
    F3    P3    8 Jan 00:10:00

    """)
}

test "a splice that has to wait lets a less urgent one go first" with scenarios {
  line = Line {
    slots: "A,RES,477\nB,CAP,505",
    spares: "R1,RES,23\nR2,RES,1000\nC1,CAP,1000",
    start: six_oclock,
  }

  line.expect_plan(0, """
    Splice plan for Thu 7 Jan 2027 06:00:00 UTC to 14:00:00

    UNCOVERED: none

    SPLICES: 3
    From      To        Slot  Part  Runs out  New reel  Operator
    13:49:00  13:52:00  A     RES   13:57:00  R1        Ann
    13:54:00  13:57:00  B     CAP   14:25:00  C1        Ann
    13:57:00  14:00:00  A     RES   14:20:00  R2        Ann

    NO SPLICE THIS SHIFT: 2
    Slot  Part  Runs out
    A     RES   8 Jan 07:00:00
    B     CAP   8 Jan 07:05:00

    """)
}

// F2's splice for 10:00 has already lost some margin, but F3's takes no more by going ahead of it.
test "a splice goes where it costs no margin, which leaves time for another" with scenarios {
  line = Line {
    slots: "F1,P1,51\nF2,P2,51\nF3,P3,48\nF4,P4,57",
    spares: "R1a,P1,9\nR1b,P1,900\nR2a,P2,9\nR2b,P2,900\nR3a,P3,16\nR3b,P3,900\nR4a,P4,12\nR4b,P4,900",
    crew_break: break_at_ten,
  }

  line.expect_plan(0, """
    Splice plan for Thu 7 Jan 2027 09:00:00 UTC to 14:00:00
    Break: 10:00:00 to 10:30:00

    UNCOVERED: none

    SPLICES: 8
    From      To        Slot  Part  Runs out  New reel  Operator
    09:36:00  09:39:00  F3    P3    09:48:00  R3a       Ann
    09:39:00  09:42:00  F1    P1    09:51:00  R1a       Ann
    09:42:00  09:45:00  F2    P2    09:51:00  R2a       Ann
    09:45:00  09:48:00  F4    P4    09:57:00  R4a       Ann
    09:48:00  09:51:00  F3    P3    10:04:00  R3b       Ann
    09:51:00  09:54:00  F1    P1    10:00:00  R1b       Ann
    09:54:00  09:57:00  F2    P2    10:00:00  R2b       Ann
    09:57:00  10:00:00  F4    P4    10:09:00  R4b       Ann

    NO SPLICE THIS SHIFT: 4
    Slot  Part  Runs out
    F1    P1    8 Jan 01:00:00
    F2    P2    8 Jan 01:00:00
    F3    P3    8 Jan 01:04:00
    F4    P4    8 Jan 01:09:00

    """)
}

test "a splice keeps its margin if its operator is idle at a time that costs nothing"
    with scenarios {
  line = Line {
    slots: "F1,P1,51\nF2,P2,51\nF3,P3,48",
    spares: "R1a,P1,9\nR1b,P1,900\nR2a,P2,9\nR2b,P2,900\nR3a,P3,16\nR3b,P3,900",
  }

  line.expect_plan(0, """
    Splice plan for Thu 7 Jan 2027 09:00:00 UTC to 14:00:00

    UNCOVERED: none

    SPLICES: 6
    From      To        Slot  Part  Runs out  New reel  Operator
    09:37:00  09:40:00  F3    P3    09:48:00  R3a       Ann
    09:40:00  09:43:00  F1    P1    09:51:00  R1a       Ann
    09:43:00  09:46:00  F2    P2    09:51:00  R2a       Ann
    09:48:00  09:51:00  F3    P3    10:04:00  R3b       Ann
    09:51:00  09:54:00  F1    P1    10:00:00  R1b       Ann
    09:54:00  09:57:00  F2    P2    10:00:00  R2b       Ann

    NO SPLICE THIS SHIFT: 3
    Slot  Part  Runs out
    F1    P1    8 Jan 01:00:00
    F2    P2    8 Jan 01:00:00
    F3    P3    8 Jan 01:04:00

    """)
}

test "a splice is brought no further forward than it has to be" with scenarios {
  line = Line {
    slots: "F1,P1,54\nF2,P2,54\nF3,P3,47\nF4,P4,70",
    spares: "R1a,P1,9\nR1b,P1,900\nR2a,P2,9\nR2b,P2,900\nR3a,P3,9\nR3b,P3,900\nR4a,P4,900",
    crew_break: break_at_ten,
  }

  line.expect_plan(0, """
    Splice plan for Thu 7 Jan 2027 09:00:00 UTC to 14:00:00
    Break: 10:00:00 to 10:30:00

    UNCOVERED: none

    SPLICES: 7
    From      To        Slot  Part  Runs out  New reel  Operator
    09:39:00  09:42:00  F3    P3    09:47:00  R3a       Ann
    09:42:00  09:45:00  F1    P1    09:54:00  R1a       Ann
    09:45:00  09:48:00  F2    P2    09:54:00  R2a       Ann
    09:48:00  09:51:00  F3    P3    09:56:00  R3b       Ann
    09:51:00  09:54:00  F4    P4    10:10:00  R4a       Ann
    09:54:00  09:57:00  F1    P1    10:03:00  R1b       Ann
    09:57:00  10:00:00  F2    P2    10:03:00  R2b       Ann

    NO SPLICE THIS SHIFT: 4
    Slot  Part  Runs out
    F3    P3    8 Jan 00:56:00
    F1    P1    8 Jan 01:03:00
    F2    P2    8 Jan 01:03:00
    F4    P4    8 Jan 01:10:00

    """)
}

test "a splice follows the break if a more urgent one has the last window before it"
    with scenarios {
  line = Line {
    slots: "F1,P1,57\nF2,P2,55",
    spares: "R1a,P1,37\nR1b,P1,900\nR2a,P2,42\nR2b,P2,900",
    crew_break: break_at_ten,
  }

  line.expect_plan(0, """
    Splice plan for Thu 7 Jan 2027 09:00:00 UTC to 14:00:00
    Break: 10:00:00 to 10:30:00

    UNCOVERED: none

    SPLICES: 4
    From      To        Slot  Part  Runs out  New reel  Operator
    09:46:00  09:49:00  F2    P2    09:55:00  R2a       Ann
    09:49:00  09:52:00  F1    P1    09:57:00  R1a       Ann
    09:57:00  10:00:00  F1    P1    10:34:00  R1b       Ann
    10:30:00  10:33:00  F2    P2    10:37:00  R2b       Ann

    NO SPLICE THIS SHIFT: 2
    Slot  Part  Runs out
    F1    P1    8 Jan 01:34:00
    F2    P2    8 Jan 01:37:00

    """)
}

// The mail.

const spares_option = "--spares stock/spares.csv"

test "an operator's mail says which reel to fetch" with scenarios {
  with_export(() => {
    write_file("stock/spares.csv", "reel,part,remaining\nK1,C1,100\nK2,R1,9000\n")
    since = checkpoint()
    expect send(spares_option).exit_code == 1
    [to_lead] = since.outgoing_calls("MAIL lee@x.test") else panic("the lead gets one mail")
    expect to_lead.header("subject")
      == "1 reel UNCOVERED: splice plan from Thu 7 Jan 2027 06:00:00 UTC"
    [to_ann] = since.outgoing_calls("MAIL ann@x.test") else panic("Ann gets one mail")
    expect to_ann.body.lines()
      == """
        Ann's splices for Thu 7 Jan 2027 06:00:00 UTC to 14:00:00
        This replaces any earlier list for that time.

        SPLICES: 1
        From      To        Slot  Part  Runs out  New reel
        06:32:00  06:35:00  A2    C1    06:40:00  K1

        """.lines()
  })
}

test "nothing is mailed if the spares are missing or bad" with scenarios {
  with_export(() => {
    since = checkpoint()
    expect send(spares_option) == refused("\"stock/spares.csv\": no such file or folder")
    write_file("stock/spares.csv", "reel,part,remaining\nR1,RES,100\nR1,CAP,500\n")
    expect send(spares_option) == refused("stock/spares.csv: R1 is listed again, on line 3")
    expect since.outgoing_calls("MAIL").is_empty()
  })
}
