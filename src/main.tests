// These tests run the real main on a simulated machine.
import time
import server/scenarios {
  CommandResult, checkpoint, mail_relay_address, set_certificate_problem, set_peer,
  set_peer_behavior, Behavior, start_command, move_clock, remove_file, run_command, write_file,
}

const timing = "--boards-per-hour 60 --counted-at 2027-01-07T05:50 --shift-end 2027-01-07T14:00"

// Runs a scene that begins at 05:57:30, so that a plan starts at 06:00.
fn with_export(scene: fn()) {
  files: [(Str, [u8])] = [
    ("line/slots.csv", "slot,part,remaining\nA1,R1,1000\nA2,C1,100\nA3,U1,900\n"),
    ("line/job.csv", "slot,picks_per_board\nA1,10\nA2,2\nA3,1\n"),
    ("line/rejects.csv", "part,reject_percent\nR1,1.5\nC1,0\nU1,0\n"),
    (
      "line/crew.csv",
      "name,email,role\nLee,lee@x.test,lead\nAnn,ann@x.test,operator\nBo,bo@x.test,operator\n",
    ),
  ]

  _ = mail_relay_address("smtp")
  scenarios.run(main, autostart: false, files: files, () => {
    now = time.parse("2027-01-07T05:57:30Z") else panic("that's a time")
    move_clock(now - Moment.from_ms(checkpoint().at))
    scene()
  })
}

const whole_plan = """
  Splice plan for Thu 7 Jan 2027 06:00:00 UTC to 14:00:00
  Only the first runout of each slot is planned.

  UNCOVERED: none

  SPLICES: 2
  From      To        Slot  Part  Runs out  Operator
  06:32:00  06:35:00  A2    C1    06:40:00  Ann
  07:20:00  07:23:00  A1    R1    07:28:00  Bo

  NO SPLICE THIS SHIFT: 1
  Slot  Part  Runs out
  A3    U1    20:50:00

  """

fn preview(more: Str = "") -> CommandResult { run_command("line {timing} --dry-run {more}") }

fn refused(message: Str) -> CommandResult {
  CommandResult { exit_code: 2, stderr: "splice-mailer: {message}\n" }
}

test "the plan is printed" with scenarios {
  with_export(() => { expect preview() == CommandResult { stdout: whole_plan } })
}

test "an uncovered reel makes it exit with 1" with scenarios {
  with_export(() => {
    result = preview("--start 2027-01-07T06:37")
    expect result.exit_code == 1
    expect result.stdout.contains("A2    C1    06:40:00  too soon to splice\n")
  })
}

test "the splice time, the margin and the handover can be chosen" with scenarios {
  with_export(() => {
    plan = preview("--splice-time 90s --margin 10m --handover 7h").stdout
    expect plan.contains("06:28:30  06:30:00  A2")
    expect plan.contains("13:58:30  14:00:00  A3")
  })
}

// The clocks go back at 03:00, so A1's 98 boards take from 01:50 to 02:28.
test "a night shift is planned in real time, and shown in local time" with scenarios {
  with_export(() => {
    night = "--counted-at 2027-10-31T01:50 --start 2027-10-31T01:55 --shift-end 2027-10-31T06:00"
    result =
      run_command("TZ=CET-1CEST,M3.5.0,M10.5.0/3 line --dry-run --boards-per-hour 60 {night}")
    expect result == CommandResult {
      stdout: """
        Splice plan for Sun 31 Oct 2027 01:55:00 CEST to 06:00:00 CET
        Only the first runout of each slot is planned.

        UNCOVERED: none

        SPLICES: 2
        From          To            Slot  Part  Runs out      Operator
        02:32:00      02:35:00      A2    C1    02:40:00      Ann
        02:20:00 CET  02:23:00 CET  A1    R1    02:28:00 CET  Bo

        NO SPLICE THIS SHIFT: 1
        Slot  Part  Runs out
        A3    U1    15:50:00 CET

        """,
    }
  })
}

test "a time zone that isn't known is refused" with scenarios {
  with_export(() => {
    result = run_command("TZ=Europe/Nowhere line {timing} --dry-run")
    expect result.exit_code == 2 and result.stdout == ""
  })
}

test "times that don't fit together are refused" with scenarios {
  with_export(() => {
    expect preview("--start 2027-01-07T05:49")
      == refused("--counted-at is after the plan's start, Thu 7 Jan 2027 05:49:00 UTC")
    expect preview("--start 2027-01-07T14:00")
      == refused("--shift-end isn't after the plan's start, Thu 7 Jan 2027 14:00:00 UTC")
    expect preview("--start 06:00")
      == refused("--start must be a date and a time, such as 2027-01-07T06:00")
  })
}

test "a number that's out of range is refused" with scenarios {
  with_export(() => {
    for option in [
      "--splice-time 0s",
      "--splice-time 1.5s",
      "--margin=-1s",
      "--handover 99999999h",
    ] {
      result = preview(option)
      expect result.exit_code == 2 and result.stdout == ""
    }

    stopped = run_command("line --dry-run {timing.replace("60", "0")}")
    expect stopped.exit_code == 2 and stopped.stderr.contains("must be more than 0")
  })
}

test "a bad or missing file is named" with scenarios {
  with_export(() => {
    write_file("line/rejects.csv", "part,reject_percent\nR1,1\n")
    expect preview() == refused("slots.csv: part C1 isn't in rejects.csv, on line 3")
    remove_file("line/job.csv")
    expect preview() == refused("\"line/job.csv\": no such file or folder")
  })
}

test "ditto marks in a column of notes don't take a slot off the job" with scenarios {
  with_export(() => {
    write_file("line/job.csv", "slot,picks_per_board,note\nA1,10,\"\nA2,2,\"\nA3,1,\n")
    expect preview() == refused("job.csv: a quoted cell spans lines, on line 2")
  })
}

test "ditto marks don't hide a row that's also a cell short" with scenarios {
  with_export(() => {
    write_file("line/job.csv", "slot,picks_per_board,note,by\nA1,1,,\"\nA2,1,\"\n")
    expect preview() == refused("job.csv: a quoted cell spans lines, on line 2")
  })
}

fn send(more: Str = "") -> CommandResult {
  run_command("line {timing} --relay {mail_relay_address("smtp")} {more}")
}

test "the lead is mailed the plan, and each operator their own list" with scenarios {
  with_export(() => {
    since = checkpoint()
    expect send() == CommandResult {
      stdout: whole_plan,
      stderr: """
        splice-mailer: Lee <lee@x.test>: mailed
        splice-mailer: Ann <ann@x.test>: mailed
        splice-mailer: Bo <bo@x.test>: mailed

        """,
    }

    expect since.outgoing_calls("MAIL").size == 3
    [to_lead] = since.outgoing_calls("MAIL lee@x.test") else panic("the lead gets one mail")
    expect to_lead.header("subject") == "All covered: splice plan from Thu 7 Jan 2027 06:00:00 UTC"
    expect to_lead.body.lines() == whole_plan.lines()
    expect to_lead.header("from").contains("<lee@x.test>")
    expect since.places_reached("06:32:00  06:35:00  A2")
      == [:log, :mail("lee@x.test"), :mail("ann@x.test")]
    expect since.places_reached("07:20:00  07:23:00  A1")
      == [:log, :mail("lee@x.test"), :mail("bo@x.test")]
  })
}

test "the sender can be chosen" with scenarios {
  with_export(() => {
    since = checkpoint()
    expect send("--from line3@x.test").exit_code == 0
    expect since.outgoing_calls("MAIL")
        .count(mail => mail.header("from").contains("<line3@x.test>"))
      == 3
  })
}

test "nothing is mailed in a dry run, or if an option is wrong" with scenarios {
  with_export(() => {
    since = checkpoint()
    expect send("--dry-run") == CommandResult { stdout: whole_plan }
    expect run_command("line {timing}") == refused("give a --relay, or --dry-run to mail nothing")
    expect send("--start 2027-01-07T05:55")
      == refused("--start has passed, so the plan can only be a --dry-run")
    expect send("--from lee") == refused("--from isn't a valid address")
    expect send("--relay-user me") == refused("--relay-user needs a password in RELAY_PASSWORD")
    expect send("--relay-user me --tls off")
      == refused("--relay-user can't go with --tls off, which would expose the password")
    expect since.outgoing_calls("MAIL").is_empty()
  })
}

test "a relay that can't be trusted is only tried once, and everyone is named" with scenarios {
  with_export(() => {
    set_certificate_problem("smtp", :wrong_host)
    expect send() == CommandResult {
      exit_code: 3,
      stdout: whole_plan,
      stderr: """
        splice-mailer: Lee <lee@x.test>: NOT MAILED: TLS failed: the peer's certificate doesn't have this host among its alternative names
        splice-mailer: Ann <ann@x.test>: NOT MAILED: the relay couldn't be used
        splice-mailer: Bo <bo@x.test>: NOT MAILED: the relay couldn't be used

        """,
    }
  })
}

test "one refused address doesn't hold back the others" with scenarios {
  with_export(() => {
    set_peer_behavior("smtp", Behavior { response: :status(550), path: "ann@x.test" })
    expect send() == CommandResult {
      exit_code: 3,
      stdout: whole_plan,
      stderr: """
        splice-mailer: Lee <lee@x.test>: mailed
        splice-mailer: Ann <ann@x.test>: NOT MAILED: the relay answered the recipient's address with code 550
        splice-mailer: Bo <bo@x.test>: mailed

        """,
    }
  })
}

test "the plan is mailed even if it can't be printed" with scenarios {
  with_export(() => {
    since = checkpoint()
    process = start_command("line {timing} --relay {mail_relay_address("smtp")}")
    process.close_output()
    expect process.wait_for_exit(1m) == 3
    expect since.outgoing_calls("MAIL").size == 3
  })
}

const everyone = ["lee@x.test", "ann@x.test", "bo@x.test"]

test "if the relay fails, the lead is told of each person's mail" with scenarios {
  with_export(() => {
    set_peer("smtp", each(:down, :drop, :stall, :status(451)))
    result = send()
    expect result.exit_code == 3 and result.stdout == whole_plan
    for address in everyone {
      expect result.stderr.count("<{address}>: NOT MAILED: ")
          + result.stderr.count("<{address}>: MAY NOT HAVE BEEN MAILED: ")
        == 1
    }
  })
}

// The faults can lose a line of standard error too, so a mail may go without a word.
test "whatever fails, nobody gets two copies, and no lost mail is called a success" with scenarios {
  with_export(() => {
    since = checkpoint()
    result = simulate(() => send())
    for address in everyone {
      copies = since.outgoing_calls("MAIL {address}").size
      expect copies <= 1
      if result.exit_code == 0 or result.stderr.contains("<{address}>: mailed") {
        expect copies == 1
      }

      if result.exit_code == 2 { expect copies == 0 }
    }
  })
}

const spares_option = "--spares stock/spares.csv"

test "an operator's mail says which reel to fetch" with scenarios {
  with_export(() => {
    write_file("stock/spares.csv", "reel,part,remaining\nK1,C1,100\nK2,R1,9000\n")
    since = checkpoint()
    expect send(spares_option).exit_code == 1
    [to_lead] = since.outgoing_calls("MAIL lee@x.test") else panic("the lead gets one mail")
    expect to_lead.header("subject")
      == "1 reel UNCOVERED: splice plan from Thu 7 Jan 2027 06:00:00 UTC"
    [to_ann] = since.outgoing_calls("MAIL ann@x.test") else panic("Ann gets one mail")
    expect to_ann.body.lines()
      == """
        Ann's splices for Thu 7 Jan 2027 06:00:00 UTC to 14:00:00
        This replaces any earlier list for that time.

        SPLICES: 1
        From      To        Slot  Part  Runs out  New reel
        06:32:00  06:35:00  A2    C1    06:40:00  K1

        """.lines()
  })
}

test "nothing is mailed if the spares are missing or bad" with scenarios {
  with_export(() => {
    since = checkpoint()
    expect send(spares_option) == refused("\"stock/spares.csv\": no such file or folder")
    write_file("stock/spares.csv", "reel,part,remaining\nR1,RES,100\nR1,CAP,500\n")
    expect send(spares_option) == refused("stock/spares.csv: R1 is listed again, on line 3")
    expect since.outgoing_calls("MAIL").is_empty()
  })
}

const break_options = "--break-start 2027-01-07T06:30 --break-end 2027-01-07T07:00"

test "every letter's last opening line gives the break" with scenarios {
  with_export(() => {
    since = checkpoint()
    expect send(break_options).exit_code == 0
    for address in everyone {
      [mail] = since.outgoing_calls("MAIL {address}") else panic("everyone gets one mail")
      expect mail.body.lines()[2..4] == ["Break: 06:30:00 to 07:00:00", ""]
    }

    expect since.places_reached("06:27:00  06:30:00  A2    C1    06:40:00")
      == [:log, :mail("lee@x.test"), :mail("ann@x.test")]
  })
}

test "the break is read and shown in local time" with scenarios {
  with_export(() => {
    night = "--counted-at 2027-10-31T01:50 --start 2027-10-31T01:55 --shift-end 2027-10-31T06:00"
    command = "TZ=CET-1CEST,M3.5.0,M10.5.0/3 line --dry-run --boards-per-hour 60 {night}"
    expect run_command(
      "{command} --break-start 2027-10-31T00:45Z --break-end 2027-10-31T03:00"
    ).stdout.contains("\nBreak: 02:45:00 to 03:00:00 CET\n\n")
    expect run_command("{command} --break-start 2027-10-31T02:45 --break-end 2027-10-31T03:00")
      == refused(
        "--break-start happens twice as the clocks go back, so add its offset, such as +01:00"
      )
  })
}

test "half a break, or one that doesn't end after it starts, is refused" with scenarios {
  with_export(() => {
    since = checkpoint()
    start = "--break-start 2027-01-07T10:00:00"
    expect send(start) == refused("a break needs a --break-end too")
    expect send("--break-end 2027-01-07T10:30") == refused("a break needs a --break-start too")
    for end in ["2027-01-07T10:00:00", "2027-01-07T09:59:59"] {
      expect send("{start} --break-end {end}")
        == refused("--break-end isn't after the break's start, Thu 7 Jan 2027 10:00:00 UTC")
    }

    expect send("{start} --break-end 10:30")
      == refused("--break-end must be a date and a time, such as 2027-01-07T06:00")
    expect since.outgoing_calls("MAIL").is_empty()
  })
}

test "yesterday's break is refused, and so is tomorrow's" with scenarios {
  with_export(() => {
    since = checkpoint()
    expect send("--break-start 2027-01-06T10:00:00 --break-end 2027-01-06T10:30:00") == refused(
      "--break-start gives a break that ends more than 12 hours before the plan's start, Thu 7 Jan 2027 06:00:00 UTC"
    )
    expect send("--break-start 2027-01-08T10:00:00 --break-end 2027-01-08T10:30:00") == refused(
      "--break-start is more than 12 hours after the shift's end, Thu 7 Jan 2027 14:00:00 UTC"
    )
    expect since.outgoing_calls("MAIL").is_empty()
  })
}

test "a break may be 12 hours from the plan, and not a second more" with scenarios {
  with_export(() => {
    for (start, end, exit_code) in [
      ("06T17:30:00", "06T18:00:00", 0),
      ("06T17:30:00", "06T17:59:59", 2),
      ("08T02:00:00", "08T02:30:00", 0),
      ("08T02:00:01", "08T02:30:00", 2),
    ] {
      result = preview("--break-start 2027-01-{start} --break-end 2027-01-{end}")
      expect Int(result.exit_code) == exit_code
    }
  })
}

// A line and how it's planned. Each file is given by its rows. Unless a test says otherwise, each
// slot uses a part a minute with no rejects, and is counted as the plan starts.
data Line {
  slots: Text,
  job: Text? = none,
  rejects: Text? = none,
  spares: Text? = none,
  operators: List<Text> = ["Ann"],
  boards_per_hour: Text = "60",
  counted_at: Text? = none,
  start: Text = "2027-01-07T09:00:00",
  end: Text = "2027-01-07T14:00:00",
  crew_break: (Text, Text)? = none,
}

const break_at_ten: (Text, Text) = ("2027-01-07T10:00:00", "2027-01-07T10:30:00")

// Returns a row for each name in this column of slots.csv, with the same number for them all.
fn Line.same_for_each(self, column: Size, number: Int) -> Text {
  rows = @slots.lines().map(row => "{row.split(',').list()[column]},{number}")
  Set.of(rows).keys().join("\n")
}

fn Line.write_files(self) {
  job = @job else @same_for_each(0, 1)
  rejects = @rejects else @same_for_each(1, 0)
  operators = @operators.map(name => "{name},{name}@x.test,operator\n").join("")
  write_file("line/slots.csv", "slot,part,remaining\n{@slots}\n")
  write_file("line/job.csv", "slot,picks_per_board\n{job}\n")
  write_file("line/rejects.csv", "part,reject_percent\n{rejects}\n")
  write_file("line/crew.csv", "name,email,role\nLee,lee@x.test,lead\n{operators}")
  if @spares is some(rows) {
    write_file("line/spares.csv", "reel,part,remaining\n{rows}\n")
  }
}

fn Line.preview(self) -> CommandResult {
  var command = "line --dry-run --boards-per-hour {@boards_per_hour}"
  command += " --counted-at {@counted_at else @start} --start {@start} --shift-end {@end}"
  if @spares is not none { command += " --spares line/spares.csv" }
  if @crew_break is some((start, end)) { command += " --break-start {start} --break-end {end}" }
  run_command(command)
}

fn Line.expect_plan(self, exit_code: u8, stdout: Str) {
  with_export(() => {
    @write_files()
    expect @preview() == CommandResult { exit_code, stdout }
  })
}

const six_oclock = "2027-01-07T06:00:00"

const busy_line = Line {
  slots: "F01,RES-10K,4200\nF02,CAP-100N,3000\nF03,MCU,1400\nF04,LED,50",
  job: "F01,30\nF02,6\nF03,1",
  rejects: "RES-10K,0.8\nCAP-100N,1.2\nMCU,0.05",
  spares: "R7,RES-10K,10000\nC1,CAP-100N,10000\nR2,RES-10K,10000\nR9,RES-10K,10000\nR4,RES-10K,10000",
  operators: ["Ann", "Bo"],
  boards_per_hour: "120",
  counted_at: "2027-01-07T05:50:00",
  start: six_oclock,
}

test "a busy slot gets a splice for each reel" with scenarios {
  busy_line.expect_plan(0, """
    Splice plan for Thu 7 Jan 2027 06:00:00 UTC to 14:00:00

    UNCOVERED: none

    SPLICES: 4
    From      To        Slot  Part      Runs out  New reel  Operator
    06:51:00  06:54:00  F01   RES-10K   06:59:00  R7        Ann
    09:36:00  09:39:00  F01   RES-10K   09:44:30  R2        Bo
    09:49:00  09:52:00  F02   CAP-100N  09:57:00  C1        Ann
    12:22:00  12:25:00  F01   RES-10K   12:30:00  R9        Bo

    NO SPLICE THIS SHIFT: 4
    Slot  Part      Runs out
    F01   RES-10K   15:15:00
    F03   MCU       17:29:30
    F02   CAP-100N  23:40:00
    F04   LED       not on this job

    """)
}

test "a spare goes to the slot that runs out first, or is listed first" with scenarios {
  line = Line {
    slots: "B,RES,240\nA,RES,120\nC,CAP,600",
    job: "A,1\nB,1\nC,1",
    spares: "R1,RES,120\nR2,RES,1000",
    operators: ["Ann", "Bo"],
    start: six_oclock,
  }

  line.expect_plan(1, """
    Splice plan for Thu 7 Jan 2027 06:00:00 UTC to 14:00:00

    UNCOVERED: 1
    Slot  Part  Runs out  New reel  Why
    A     RES   10:00:00  none      no spare reel

    SPLICES: 2
    From      To        Slot  Part  Runs out  New reel  Operator
    07:52:00  07:55:00  A     RES   08:00:00  R1        Ann
    09:52:00  09:55:00  B     RES   10:00:00  R2        Bo

    NO SPLICE THIS SHIFT: 2
    Slot  Part  Runs out
    C     CAP   16:00:00
    B     RES   8 Jan 02:40:00

    """)
}

test "a spare that's too small for one slot is kept for another" with scenarios {
  line = Line {
    slots: "A,RES,600\nB,RES,450",
    job: "A,10\nB,1",
    spares: "R0,RES,0\nX1,OTHER,900\nR1,RES,80\nR2,RES,5000",
    start: six_oclock,
  }

  line.expect_plan(0, """
    Splice plan for Thu 7 Jan 2027 06:00:00 UTC to 14:00:00

    UNCOVERED: none

    SPLICES: 2
    From      To        Slot  Part  Runs out  New reel  Operator
    06:52:00  06:55:00  A     RES   07:00:00  R2        Ann
    13:22:00  13:25:00  B     RES   13:30:00  R1        Ann

    NO SPLICE THIS SHIFT: 2
    Slot  Part  Runs out
    B     RES   14:50:00
    A     RES   15:20:00

    """)
}

test "a missing spare is the first reason, and a runout with no time still takes one"
    with scenarios {
  line = Line {
    slots: "A,RES,2\nB,CAP,0\nC,RES,60",
    spares: "R1,RES,100\nR2,RES,500",
    start: six_oclock,
  }

  line.expect_plan(1, """
    Splice plan for Thu 7 Jan 2027 06:00:00 UTC to 14:00:00

    UNCOVERED: 2
    Slot  Part  Runs out  New reel  Why
    B     CAP   06:00:00  none      no spare reel
    A     RES   06:02:00  R1        too soon to splice

    SPLICES: 1
    From      To        Slot  Part  Runs out  New reel  Operator
    06:52:00  06:55:00  C     RES   07:00:00  R2        Ann

    NO SPLICE THIS SHIFT: 1
    Slot  Part  Runs out
    C     RES   15:20:00

    """)
}

test "a splice that has to wait lets a less urgent one go first" with scenarios {
  line = Line {
    slots: "A,RES,477\nB,CAP,505",
    spares: "R1,RES,23\nR2,RES,1000\nC1,CAP,1000",
    start: six_oclock,
  }

  line.expect_plan(0, """
    Splice plan for Thu 7 Jan 2027 06:00:00 UTC to 14:00:00

    UNCOVERED: none

    SPLICES: 3
    From      To        Slot  Part  Runs out  New reel  Operator
    13:49:00  13:52:00  A     RES   13:57:00  R1        Ann
    13:54:00  13:57:00  B     CAP   14:25:00  C1        Ann
    13:57:00  14:00:00  A     RES   14:20:00  R2        Ann

    NO SPLICE THIS SHIFT: 2
    Slot  Part  Runs out
    A     RES   8 Jan 07:00:00
    B     CAP   8 Jan 07:05:00

    """)
}

test "a spare is passed over if it would need a splice too near the end of the shift"
    with scenarios {
  line = Line {
    slots: "A,RES,478",
    spares: "R1,RES,22\nR2,RES,1000",
    operators: ["Ann", "Bo"],
    start: six_oclock,
  }

  line.expect_plan(0, """
    Splice plan for Thu 7 Jan 2027 06:00:00 UTC to 14:00:00

    UNCOVERED: none

    SPLICES: 1
    From      To        Slot  Part  Runs out  New reel  Operator
    13:50:00  13:53:00  A     RES   13:58:00  R2        Ann

    NO SPLICE THIS SHIFT: 1
    Slot  Part  Runs out
    A     RES   8 Jan 06:38:00

    """)
}

test "a runout is uncovered if its reel starts feeding too near the end of the shift"
    with scenarios {
  line = Line {
    slots: "A,RES,478",
    spares: "R1,RES,22\nR2,RES,23",
    operators: ["Ann", "Bo"],
    start: six_oclock,
  }

  line.expect_plan(1, """
    Splice plan for Thu 7 Jan 2027 06:00:00 UTC to 14:00:00

    UNCOVERED: 1
    Slot  Part  Runs out  New reel  Why
    A     RES   14:20:00  R2        no operator is free in time

    SPLICES: 1
    From      To        Slot  Part  Runs out  New reel  Operator
    13:50:00  13:53:00  A     RES   13:58:00  R1        Ann

    NO SPLICE THIS SHIFT: none

    """)
}

test "spares are only used if they're asked for" with scenarios {
  plan = """
    Splice plan for Thu 7 Jan 2027 06:00:00 UTC to 14:00:00
    Only the first runout of each slot is planned.

    UNCOVERED: none

    SPLICES: 2
    From      To        Slot  Part      Runs out  Operator
    06:51:00  06:54:00  F01   RES-10K   06:59:00  Ann
    09:49:00  09:52:00  F02   CAP-100N  09:57:00  Bo

    NO SPLICE THIS SHIFT: 2
    Slot  Part  Runs out
    F03   MCU   17:29:30
    F04   LED   not on this job

    """

  with_export(() => {
    busy_line.write_files()
    expect Line { ..busy_line, spares: none }.preview() == CommandResult { stdout: plan }
  })
}

test "a splice that would fall in the break ends as it starts" with scenarios {
  line = Line {
    slots: "F1,RES,40\nF2,CAP,80\nF3,LED,120\nF4,MCU,900",
    operators: ["Ann", "Bo"],
    crew_break: break_at_ten,
  }

  line.expect_plan(0, """
    Splice plan for Thu 7 Jan 2027 09:00:00 UTC to 14:00:00
    Only the first runout of each slot is planned.
    Break: 10:00:00 to 10:30:00

    UNCOVERED: none

    SPLICES: 3
    From      To        Slot  Part  Runs out  Operator
    09:32:00  09:35:00  F1    RES   09:40:00  Ann
    09:57:00  10:00:00  F2    CAP   10:20:00  Bo
    10:52:00  10:55:00  F3    LED   11:00:00  Ann

    NO SPLICE THIS SHIFT: 1
    Slot  Part  Runs out
    F4    MCU   8 Jan 00:00:00

    """)
}

test "a splice may touch either end of the break" with scenarios {
  line = Line {
    slots: "F1,RES,65\nF2,CAP,66\nF3,LED,97\nF4,MCU,98",
    operators: ["Ann", "Bo", "Cy", "Di"],
    crew_break: break_at_ten,
  }

  line.expect_plan(0, """
    Splice plan for Thu 7 Jan 2027 09:00:00 UTC to 14:00:00
    Only the first runout of each slot is planned.
    Break: 10:00:00 to 10:30:00

    UNCOVERED: none

    SPLICES: 4
    From      To        Slot  Part  Runs out  Operator
    09:57:00  10:00:00  F1    RES   10:05:00  Ann
    09:57:00  10:00:00  F2    CAP   10:06:00  Bo
    09:57:00  10:00:00  F3    LED   10:37:00  Cy
    10:30:00  10:33:00  F4    MCU   10:38:00  Di

    NO SPLICE THIS SHIFT: none

    """)
}

test "a plan that starts in the break waits for its end, with the usual reasons" with scenarios {
  line = Line {
    slots: "F1,RES,0\nF2,CAP,2\nF3,LED,15\nF4,MCU,23\nF5,FET,24",
    operators: ["Ann", "Bo"],
    start: "2027-01-07T10:10:00",
    crew_break: break_at_ten,
  }

  line.expect_plan(1, """
    Splice plan for Thu 7 Jan 2027 10:10:00 UTC to 14:00:00
    Only the first runout of each slot is planned.
    Break: 10:00:00 to 10:30:00

    UNCOVERED: 4
    Slot  Part  Runs out  Why
    F1    RES   10:10:00  already out
    F2    CAP   10:12:00  too soon to splice
    F3    LED   10:25:00  no operator is free in time
    F4    MCU   10:33:00  no operator is free in time

    SPLICES: 1
    From      To        Slot  Part  Runs out  Operator
    10:30:00  10:33:00  F5    FET   10:34:00  Ann

    NO SPLICE THIS SHIFT: none

    """)
}

test "the break puts off no later runout" with scenarios {
  line = Line {
    slots: "F1,RES,70",
    spares: "R1,RES,80\nR2,RES,200",
    operators: ["Ann", "Bo"],
    end: "2027-01-07T12:00:00",
    crew_break: break_at_ten,
  }

  line.expect_plan(0, """
    Splice plan for Thu 7 Jan 2027 09:00:00 UTC to 12:00:00
    Break: 10:00:00 to 10:30:00

    UNCOVERED: none

    SPLICES: 2
    From      To        Slot  Part  Runs out  New reel  Operator
    09:57:00  10:00:00  F1    RES   10:10:00  R1        Ann
    11:22:00  11:25:00  F1    RES   11:30:00  R2        Bo

    NO SPLICE THIS SHIFT: 1
    Slot  Part  Runs out
    F1    RES   14:50:00

    """)
}

test "a break that's over is still shown" with scenarios {
  line = Line { slots: "F1,RES,40", start: "2027-01-07T11:00:00", crew_break: break_at_ten }
  line.expect_plan(0, """
    Splice plan for Thu 7 Jan 2027 11:00:00 UTC to 14:00:00
    Only the first runout of each slot is planned.
    Break: 10:00:00 to 10:30:00

    UNCOVERED: none

    SPLICES: 1
    From      To        Slot  Part  Runs out  Operator
    11:32:00  11:35:00  F1    RES   11:40:00  Ann

    NO SPLICE THIS SHIFT: none

    """)
}

test "a break may run past the end of a night shift" with scenarios {
  line = Line {
    slots: "F1,RES,500",
    start: "2027-01-07T22:00:00",
    end: "2027-01-08T06:00:00",
    crew_break: ("2027-01-08T05:45:00", "2027-01-08T06:15:00"),
  }

  line.expect_plan(0, """
    Splice plan for Thu 7 Jan 2027 22:00:00 UTC to 8 Jan 06:00:00
    Only the first runout of each slot is planned.
    Break: 8 Jan 05:45:00 to 8 Jan 06:15:00

    UNCOVERED: none

    SPLICES: 1
    From            To              Slot  Part  Runs out        Operator
    8 Jan 05:42:00  8 Jan 05:45:00  F1    RES   8 Jan 06:20:00  Ann

    NO SPLICE THIS SHIFT: none

    """)
}

test "a spare is passed over if it would need a splice in the break" with scenarios {
  line = Line { slots: "F1,P1,59", spares: "R1a,P1,15\nR1b,P1,900", crew_break: break_at_ten }
  line.expect_plan(0, """
    Splice plan for Thu 7 Jan 2027 09:00:00 UTC to 14:00:00
    Break: 10:00:00 to 10:30:00

    UNCOVERED: none

    SPLICES: 1
    From      To        Slot  Part  Runs out  New reel  Operator
    09:51:00  09:54:00  F1    P1    09:59:00  R1b       Ann

    NO SPLICE THIS SHIFT: 1
    Slot  Part  Runs out
    F1    P1    8 Jan 00:59:00

    """)
}

// F1's first spare leaves a window with no time to spare, both of F2's leave none, and F3's first
// is passed over and then used.
test "any window will do for a spare, and if none leaves one the first is taken" with scenarios {
  line = Line {
    slots: "F1,P1,57\nF2,P2,58\nF3,P3,70",
    spares: "R1a,P1,12\nR1b,P1,900\nR2a,P2,20\nR2b,P2,25\nR3a,P3,23\nR3b,P3,24\nR3c,P3,900",
    operators: ["Ann", "Bo", "Cy"],
    crew_break: break_at_ten,
  }

  line.expect_plan(1, """
    Splice plan for Thu 7 Jan 2027 09:00:00 UTC to 14:00:00
    Break: 10:00:00 to 10:30:00

    UNCOVERED: 1
    Slot  Part  Runs out  New reel  Why
    F2    P2    10:18:00  R2b       no operator is free in time

    SPLICES: 6
    From      To        Slot  Part  Runs out  New reel  Operator
    09:49:00  09:52:00  F1    P1    09:57:00  R1a       Ann
    09:50:00  09:53:00  F2    P2    09:58:00  R2a       Bo
    09:57:00  10:00:00  F1    P1    10:09:00  R1b       Cy
    09:57:00  10:00:00  F3    P3    10:10:00  R3b       Ann
    10:30:00  10:33:00  F3    P3    10:34:00  R3a       Bo
    10:49:00  10:52:00  F3    P3    10:57:00  R3c       Cy

    NO SPLICE THIS SHIFT: 2
    Slot  Part  Runs out
    F1    P1    8 Jan 01:09:00
    F3    P3    8 Jan 01:57:00

    """)
}

// F2's splice for 10:00 has already lost some margin, but F3's takes no more by going ahead of it.
test "a splice goes where it costs no margin, which leaves time for another" with scenarios {
  line = Line {
    slots: "F1,P1,51\nF2,P2,51\nF3,P3,48\nF4,P4,57",
    spares: "R1a,P1,9\nR1b,P1,900\nR2a,P2,9\nR2b,P2,900\nR3a,P3,16\nR3b,P3,900\nR4a,P4,12\nR4b,P4,900",
    crew_break: break_at_ten,
  }

  line.expect_plan(0, """
    Splice plan for Thu 7 Jan 2027 09:00:00 UTC to 14:00:00
    Break: 10:00:00 to 10:30:00

    UNCOVERED: none

    SPLICES: 8
    From      To        Slot  Part  Runs out  New reel  Operator
    09:36:00  09:39:00  F3    P3    09:48:00  R3a       Ann
    09:39:00  09:42:00  F1    P1    09:51:00  R1a       Ann
    09:42:00  09:45:00  F2    P2    09:51:00  R2a       Ann
    09:45:00  09:48:00  F4    P4    09:57:00  R4a       Ann
    09:48:00  09:51:00  F3    P3    10:04:00  R3b       Ann
    09:51:00  09:54:00  F1    P1    10:00:00  R1b       Ann
    09:54:00  09:57:00  F2    P2    10:00:00  R2b       Ann
    09:57:00  10:00:00  F4    P4    10:09:00  R4b       Ann

    NO SPLICE THIS SHIFT: 4
    Slot  Part  Runs out
    F1    P1    8 Jan 01:00:00
    F2    P2    8 Jan 01:00:00
    F3    P3    8 Jan 01:04:00
    F4    P4    8 Jan 01:09:00

    """)
}

test "a splice keeps its margin if its operator is idle at a time that costs nothing"
    with scenarios {
  line = Line {
    slots: "F1,P1,51\nF2,P2,51\nF3,P3,48",
    spares: "R1a,P1,9\nR1b,P1,900\nR2a,P2,9\nR2b,P2,900\nR3a,P3,16\nR3b,P3,900",
  }

  line.expect_plan(0, """
    Splice plan for Thu 7 Jan 2027 09:00:00 UTC to 14:00:00

    UNCOVERED: none

    SPLICES: 6
    From      To        Slot  Part  Runs out  New reel  Operator
    09:37:00  09:40:00  F3    P3    09:48:00  R3a       Ann
    09:40:00  09:43:00  F1    P1    09:51:00  R1a       Ann
    09:43:00  09:46:00  F2    P2    09:51:00  R2a       Ann
    09:48:00  09:51:00  F3    P3    10:04:00  R3b       Ann
    09:51:00  09:54:00  F1    P1    10:00:00  R1b       Ann
    09:54:00  09:57:00  F2    P2    10:00:00  R2b       Ann

    NO SPLICE THIS SHIFT: 3
    Slot  Part  Runs out
    F1    P1    8 Jan 01:00:00
    F2    P2    8 Jan 01:00:00
    F3    P3    8 Jan 01:04:00

    """)
}

test "a splice is brought no further forward than it has to be" with scenarios {
  line = Line {
    slots: "F1,P1,54\nF2,P2,54\nF3,P3,47\nF4,P4,70",
    spares: "R1a,P1,9\nR1b,P1,900\nR2a,P2,9\nR2b,P2,900\nR3a,P3,9\nR3b,P3,900\nR4a,P4,900",
    crew_break: break_at_ten,
  }

  line.expect_plan(0, """
    Splice plan for Thu 7 Jan 2027 09:00:00 UTC to 14:00:00
    Break: 10:00:00 to 10:30:00

    UNCOVERED: none

    SPLICES: 7
    From      To        Slot  Part  Runs out  New reel  Operator
    09:39:00  09:42:00  F3    P3    09:47:00  R3a       Ann
    09:42:00  09:45:00  F1    P1    09:54:00  R1a       Ann
    09:45:00  09:48:00  F2    P2    09:54:00  R2a       Ann
    09:48:00  09:51:00  F3    P3    09:56:00  R3b       Ann
    09:51:00  09:54:00  F4    P4    10:10:00  R4a       Ann
    09:54:00  09:57:00  F1    P1    10:03:00  R1b       Ann
    09:57:00  10:00:00  F2    P2    10:03:00  R2b       Ann

    NO SPLICE THIS SHIFT: 4
    Slot  Part  Runs out
    F3    P3    8 Jan 00:56:00
    F1    P1    8 Jan 01:03:00
    F2    P2    8 Jan 01:03:00
    F4    P4    8 Jan 01:10:00

    """)
}

test "a slot with a placeholder for its count, or its spare's, is still on the job" with scenarios {
  line = Line {
    slots: "F1,P1,4294967295\nF2,P2,500\nF3,P3,30\nF4,P4,900",
    job: "F1,1\nF3,1\nF4,1",
    spares: "R3a,P3,4294967295",
  }

  line.expect_plan(0, """
    Splice plan for Thu 7 Jan 2027 09:00:00 UTC to 14:00:00

    UNCOVERED: none

    SPLICES: 1
    From      To        Slot  Part  Runs out  New reel  Operator
    09:22:00  09:25:00  F3    P3    09:30:00  R3a       Ann

    NO SPLICE THIS SHIFT: 4
    Slot  Part  Runs out
    F4    P4    8 Jan 00:00:00
    F1    P1    after 9999
    F2    P2    not on this job
    F3    P3    after 9999

    """)
}

test "quotes within one line are accepted" with scenarios {
  with_export(() => {
    notes = "A1,10,\"tray, not tape\"\nA2,2,\"7\"\" reel\"\nA3,1,"
    write_file("line/job.csv", "slot,picks_per_board,note\n{notes}\n")
    expect preview() == CommandResult { stdout: whole_plan }
  })
}

test "a break on the day before is shown with its date" with scenarios {
  line = Line {
    slots: "F1,P1,30",
    spares: "R1,P1,900",
    crew_break: ("2027-01-06T20:30:00", "2027-01-06T21:00:00"),
  }

  line.expect_plan(0, """
    Splice plan for Thu 7 Jan 2027 09:00:00 UTC to 14:00:00
    Break: 6 Jan 20:30:00 to 6 Jan 21:00:00

    UNCOVERED: none

    SPLICES: 1
    From      To        Slot  Part  Runs out  New reel  Operator
    09:22:00  09:25:00  F1    P1    09:30:00  R1        Ann

    NO SPLICE THIS SHIFT: 1
    Slot  Part  Runs out
    F1    P1    8 Jan 00:30:00

    """)
}
