// Planning around the crew's break, through the whole program.
import server/scenarios { checkpoint, run_command }
import ./line { Line, break_at_ten }
import ./main { everyone, preview, refused, send, with_export }

// Where the splices go.

test "a splice that would fall in the break ends as it starts" with scenarios {
  line = Line {
    slots: "F1,RES,40\nF2,CAP,80\nF3,LED,120\nF4,MCU,900",
    operators: ["Ann", "Bo"],
    crew_break: break_at_ten,
  }

  line.expect_plan(0, """
    Splice plan for Thu 7 Jan 2027 09:00:00 UTC to 14:00:00
    Only the first runout of each slot is planned.
    Break: 10:00:00 to 10:30:00

    UNCOVERED: none

    SPLICES: 3
    From      To        Slot  Part  Runs out  Operator
    09:32:00  09:35:00  F1    RES   09:40:00  Ann
    09:57:00  10:00:00  F2    CAP   10:20:00  Bo
    10:52:00  10:55:00  F3    LED   11:00:00  Ann

    NO SPLICE THIS SHIFT: 1
    Slot  Part  Runs out
    F4    MCU   8 Jan 00:00:00

    """)
}

test "a splice may touch either end of the break" with scenarios {
  line = Line {
    slots: "F1,RES,65\nF2,CAP,66\nF3,LED,97\nF4,MCU,98",
    operators: ["Ann", "Bo", "Cy", "Di"],
    crew_break: break_at_ten,
  }

  line.expect_plan(0, """
    Splice plan for Thu 7 Jan 2027 09:00:00 UTC to 14:00:00
    Only the first runout of each slot is planned.
    Break: 10:00:00 to 10:30:00

    UNCOVERED: none

    SPLICES: 4
    From      To        Slot  Part  Runs out  Operator
    09:57:00  10:00:00  F1    RES   10:05:00  Ann
    09:57:00  10:00:00  F2    CAP   10:06:00  Bo
    09:57:00  10:00:00  F3    LED   10:37:00  Cy
    10:30:00  10:33:00  F4    MCU   10:38:00  Di

    NO SPLICE THIS SHIFT: none

    """)
}

test "a plan that starts in the break waits for its end, with the usual reasons" with scenarios {
  line = Line {
    slots: "F1,RES,0\nF2,CAP,2\nF3,LED,15\nF4,MCU,23\nF5,FET,24",
    operators: ["Ann", "Bo"],
    start: "2027-01-07T10:10:00",
    crew_break: break_at_ten,
  }

  line.expect_plan(1, """
    Splice plan for Thu 7 Jan 2027 10:10:00 UTC to 14:00:00
    Only the first runout of each slot is planned.
    Break: 10:00:00 to 10:30:00

    UNCOVERED: 4
    Slot  Part  Runs out  Why
    F1    RES   10:10:00  already out
    F2    CAP   10:12:00  too soon to splice
    F3    LED   10:25:00  no operator is free in time
    F4    MCU   10:33:00  no operator is free in time

    SPLICES: 1
    From      To        Slot  Part  Runs out  Operator
    10:30:00  10:33:00  F5    FET   10:34:00  Ann

    NO SPLICE THIS SHIFT: none

    """)
}

test "the break puts off no later runout" with scenarios {
  line = Line {
    slots: "F1,RES,70",
    spares: "R1,RES,80\nR2,RES,200",
    operators: ["Ann", "Bo"],
    end: "2027-01-07T12:00:00",
    crew_break: break_at_ten,
  }

  line.expect_plan(0, """
    Splice plan for Thu 7 Jan 2027 09:00:00 UTC to 12:00:00
    Break: 10:00:00 to 10:30:00

    UNCOVERED: none

    SPLICES: 2
    From      To        Slot  Part  Runs out  New reel  Operator
    09:57:00  10:00:00  F1    RES   10:10:00  R1        Ann
    11:22:00  11:25:00  F1    RES   11:30:00  R2        Bo

    NO SPLICE THIS SHIFT: 1
    Slot  Part  Runs out
    F1    RES   14:50:00

    """)
}

test "a break may run past the end of a night shift" with scenarios {
  line = Line {
    slots: "F1,RES,500",
    start: "2027-01-07T22:00:00",
    end: "2027-01-08T06:00:00",
    crew_break: ("2027-01-08T05:45:00", "2027-01-08T06:15:00"),
  }

  line.expect_plan(0, """
    Splice plan for Thu 7 Jan 2027 22:00:00 UTC to 8 Jan 06:00:00
    Only the first runout of each slot is planned.
    Break: 8 Jan 05:45:00 to 8 Jan 06:15:00

    UNCOVERED: none

    SPLICES: 1
    From            To              Slot  Part  Runs out        Operator
    8 Jan 05:42:00  8 Jan 05:45:00  F1    RES   8 Jan 06:20:00  Ann

    NO SPLICE THIS SHIFT: none

    """)
}

// How the break is shown.

const break_options = "--break-start 2027-01-07T06:30 --break-end 2027-01-07T07:00"

test "every letter's last opening line gives the break" with scenarios {
  with_export(() => {
    since = checkpoint()
    expect send(break_options).exit_code == 0
    for address in everyone {
      [mail] = since.outgoing_calls("MAIL {address}") else panic("everyone gets one mail")
      expect mail.body.lines()[2..4] == ["Break: 06:30:00 to 07:00:00", ""]
    }

    expect since.places_reached("06:27:00  06:30:00  A2    C1    06:40:00")
      == [:log, :mail("lee@x.test"), :mail("ann@x.test")]
  })
}

test "the break is read and shown in local time" with scenarios {
  with_export(() => {
    night = "--counted-at 2027-10-31T01:50 --start 2027-10-31T01:55 --shift-end 2027-10-31T06:00"
    command = "TZ=CET-1CEST,M3.5.0,M10.5.0/3 line --dry-run --boards-per-hour 60 {night}"
    expect run_command(
      "{command} --break-start 2027-10-31T00:45Z --break-end 2027-10-31T03:00"
    ).stdout.contains("\nBreak: 02:45:00 to 03:00:00 CET\n\n")
    expect run_command("{command} --break-start 2027-10-31T02:45 --break-end 2027-10-31T03:00")
      == refused(
        "--break-start happens twice as the clocks go back, so add its offset, such as +01:00"
      )
  })
}

test "a break that's over is still shown" with scenarios {
  line = Line { slots: "F1,RES,40", start: "2027-01-07T11:00:00", crew_break: break_at_ten }
  line.expect_plan(0, """
    Splice plan for Thu 7 Jan 2027 11:00:00 UTC to 14:00:00
    Only the first runout of each slot is planned.
    Break: 10:00:00 to 10:30:00

    UNCOVERED: none

    SPLICES: 1
    From      To        Slot  Part  Runs out  Operator
    11:32:00  11:35:00  F1    RES   11:40:00  Ann

    NO SPLICE THIS SHIFT: none

    """)
}

test "a break on the day before is shown with its date" with scenarios {
  line = Line {
    slots: "F1,P1,30",
    spares: "R1,P1,900",
    crew_break: ("2027-01-06T20:30:00", "2027-01-06T21:00:00"),
  }

  line.expect_plan(0, """
    Splice plan for Thu 7 Jan 2027 09:00:00 UTC to 14:00:00
    Break: 6 Jan 20:30:00 to 6 Jan 21:00:00

    UNCOVERED: none

    SPLICES: 1
    From      To        Slot  Part  Runs out  New reel  Operator
    09:22:00  09:25:00  F1    P1    09:30:00  R1        Ann

    NO SPLICE THIS SHIFT: 1
    Slot  Part  Runs out
    F1    P1    8 Jan 00:30:00

    """)
}

// Which breaks are refused.

test "half a break, or one that doesn't end after it starts, is refused" with scenarios {
  with_export(() => {
    since = checkpoint()
    start = "--break-start 2027-01-07T10:00:00"
    expect send(start) == refused("a break needs a --break-end too")
    expect send("--break-end 2027-01-07T10:30") == refused("a break needs a --break-start too")
    for end in ["2027-01-07T10:00:00", "2027-01-07T09:59:59"] {
      expect send("{start} --break-end {end}")
        == refused("--break-end isn't after the break's start, Thu 7 Jan 2027 10:00:00 UTC")
    }

    expect send("{start} --break-end 10:30")
      == refused("--break-end must be a date and a time, such as 2027-01-07T06:00")
    expect since.outgoing_calls("MAIL").is_empty()
  })
}

test "yesterday's break is refused, and so is tomorrow's" with scenarios {
  with_export(() => {
    since = checkpoint()
    expect send("--break-start 2027-01-06T10:00:00 --break-end 2027-01-06T10:30:00") == refused(
      "--break-start gives a break that ends more than 12 hours before the plan's start, Thu 7 Jan 2027 06:00:00 UTC"
    )
    expect send("--break-start 2027-01-08T10:00:00 --break-end 2027-01-08T10:30:00") == refused(
      "--break-start is more than 12 hours after the shift's end, Thu 7 Jan 2027 14:00:00 UTC"
    )
    expect since.outgoing_calls("MAIL").is_empty()
  })
}

test "a break may be 12 hours from the plan, and not a second more" with scenarios {
  with_export(() => {
    for (start, end, exit_code) in [
      ("06T17:30:00", "06T18:00:00", 0),
      ("06T17:30:00", "06T17:59:59", 2),
      ("08T02:00:00", "08T02:30:00", 0),
      ("08T02:00:01", "08T02:30:00", 2),
    ] {
      result = preview("--break-start 2027-01-{start} --break-end 2027-01-{end}")
      expect Int(result.exit_code) == exit_code
    }
  })
}
