// Runs the real main on a simulated machine. The tests here are of the export and the printed plan.
// Those in options.tests, mail.tests, spares.tests and breaks.tests use the same helpers.
import time
import server/scenarios {
  CommandResult, checkpoint, mail_relay_address, move_clock, remove_file, run_command, write_file,
}
import ./line { Line }

pub const timing = "--boards-per-hour 60 --counted-at 2027-01-07T05:50 --shift-end 2027-01-07T14:00"

// Runs a scene that begins at 05:57:30, so that a plan starts at 06:00.
pub fn with_export(scene: fn()) {
  files: [(Str, [u8])] = [
    ("line/slots.csv", "slot,part,remaining\nA1,R1,1000\nA2,C1,100\nA3,U1,900\n"),
    ("line/job.csv", "slot,picks_per_board\nA1,10\nA2,2\nA3,1\n"),
    ("line/rejects.csv", "part,reject_percent\nR1,1.5\nC1,0\nU1,0\n"),
    (
      "line/crew.csv",
      "name,email,role\nLee,lee@x.test,lead\nAnn,ann@x.test,operator\nBo,bo@x.test,operator\n",
    ),
  ]

  _ = mail_relay_address("smtp")
  scenarios.run(main, autostart: false, files: files, () => {
    now = time.parse("2027-01-07T05:57:30Z") else panic("that's a time")
    move_clock(now - Moment.from_ms(checkpoint().at))
    scene()
  })
}

pub const whole_plan = """
  Splice plan for Thu 7 Jan 2027 06:00:00 UTC to 14:00:00
  Only the first runout of each slot is planned.

  UNCOVERED: none

  SPLICES: 2
  From      To        Slot  Part  Runs out  Operator
  06:32:00  06:35:00  A2    C1    06:40:00  Ann
  07:20:00  07:23:00  A1    R1    07:28:00  Bo

  NO SPLICE THIS SHIFT: 1
  Slot  Part  Runs out
  A3    U1    20:50:00

  """

pub const everyone = ["lee@x.test", "ann@x.test", "bo@x.test"]

pub fn preview(more: Str = "") -> CommandResult { run_command("line {timing} --dry-run {more}") }

pub fn send(more: Str = "") -> CommandResult {
  run_command("line {timing} --relay {mail_relay_address("smtp")} {more}")
}

pub fn refused(message: Str) -> CommandResult {
  CommandResult { exit_code: 2, stderr: "splice-mailer: {message}\n" }
}

test "the plan is printed" with scenarios {
  with_export(() => { expect preview() == CommandResult { stdout: whole_plan } })
}

test "an uncovered reel makes it exit with 1" with scenarios {
  with_export(() => {
    result = preview("--start 2027-01-07T06:37")
    expect result.exit_code == 1
    expect result.stdout.contains("A2    C1    06:40:00  too soon to splice\n")
  })
}

test "with no operators, each reel that's due is uncovered for its own reason" with scenarios {
  line = Line { slots: "F1,P1,0\nF2,P2,3\nF3,P3,330\nF4,P4,331", operators: [] }

  line.expect_plan(1, """
    Splice plan for Thu 7 Jan 2027 09:00:00 UTC to 14:00:00
    Only the first runout of each slot is planned.

    UNCOVERED: 3
    Slot  Part  Runs out  Why
    F1    P1    09:00:00  already out
    F2    P2    09:03:00  too soon to splice
    F3    P3    14:30:00  no operator is free in time

    SPLICES: none

    NO SPLICE THIS SHIFT: 1
    Slot  Part  Runs out
    F4    P4    14:31:00

    """)
}

test "a slot with a placeholder for its count, or its spare's, is still on the job" with scenarios {
  line = Line {
    slots: "F1,P1,4294967295\nF2,P2,500\nF3,P3,30\nF4,P4,900",
    job: "F1,1\nF3,1\nF4,1",
    spares: "R3a,P3,4294967295",
  }

  line.expect_plan(0, """
    Splice plan for Thu 7 Jan 2027 09:00:00 UTC to 14:00:00

    UNCOVERED: none

    SPLICES: 1
    From      To        Slot  Part  Runs out  New reel  Operator
    09:22:00  09:25:00  F3    P3    09:30:00  R3a       Ann

    NO SPLICE THIS SHIFT: 4
    Slot  Part  Runs out
    F4    P4    8 Jan 00:00:00
    F1    P1    after 9999
    F2    P2    not on this job
    F3    P3    after 9999

    """)
}

// The clocks go back at 03:00, so A1's 98 boards take from 01:50 to 02:28.
test "a night shift is planned in real time, and shown in local time" with scenarios {
  with_export(() => {
    night = "--counted-at 2027-10-31T01:50 --start 2027-10-31T01:55 --shift-end 2027-10-31T06:00"
    result =
      run_command("TZ=CET-1CEST,M3.5.0,M10.5.0/3 line --dry-run --boards-per-hour 60 {night}")
    expect result == CommandResult {
      stdout: """
        Splice plan for Sun 31 Oct 2027 01:55:00 CEST to 06:00:00 CET
        Only the first runout of each slot is planned.

        UNCOVERED: none

        SPLICES: 2
        From          To            Slot  Part  Runs out      Operator
        02:32:00      02:35:00      A2    C1    02:40:00      Ann
        02:20:00 CET  02:23:00 CET  A1    R1    02:28:00 CET  Bo

        NO SPLICE THIS SHIFT: 1
        Slot  Part  Runs out
        A3    U1    15:50:00 CET

        """,
    }
  })
}

test "a spreadsheet's export is planned, with a lead who also splices" with scenarios {
  line = Line { slots: "F1,P1,40\nF2,P2,40" }
  slots = [
    "\u{feff}Remaining, Slot ,Feeder,PART",
    " 40 ,F1,8mm,\"P1\"",
    ",,,",
    "40,F2\u{a0},\"12mm, 7\"\" reel\",P2",
  ]

  crew = [
    "name,email,role",
    "Lee,lee@example.com,operator",
    "Lee,lee@example.com,lead",
    "Ann,ann@example.com,operator",
  ]

  plan = """
    Splice plan for Thu 7 Jan 2027 09:00:00 UTC to 14:00:00
    Only the first runout of each slot is planned.

    UNCOVERED: none

    SPLICES: 2
    From      To        Slot  Part  Runs out  Operator
    09:32:00  09:35:00  F1    P1    09:40:00  Lee
    09:32:00  09:35:00  F2    P2    09:40:00  Ann

    NO SPLICE THIS SHIFT: none

    """

  with_export(() => {
    line.write_files()
    write_file("line/slots.csv", slots.join("\r\n") + "\r\n")
    write_file("line/crew.csv", crew.join("\r\n") + "\r\n")
    expect line.preview() == CommandResult { stdout: plan }
  })
}

test "a bad or missing file is named" with scenarios {
  with_export(() => {
    write_file("line/rejects.csv", "part,reject_percent\nR1,1\n")
    expect preview() == refused("slots.csv: part C1 isn't in rejects.csv, on line 3")
    remove_file("line/job.csv")
    expect preview() == refused("\"line/job.csv\": no such file or folder")
  })
}

test "a part that the job uses needs a reject rate" with scenarios {
  line = Line { slots: "F1,P1,40\nF2,P2,80", rejects: "P1,0" }
  with_export(() => {
    line.write_files()
    expect line.preview() == refused("slots.csv: part P2 isn't in rejects.csv, on line 3")
  })
}

test "two operators can't share an address, whatever its case" with scenarios {
  line = Line { slots: "F1,P1,40\nF2,P2,40" }
  operators = "Ann,ann@example.com,operator\nAnnie,ANN@example.com,operator"
  with_export(() => {
    line.write_files()
    write_file("line/crew.csv", "name,email,role\nLee,lee@example.com,lead\n{operators}\n")
    expect line.preview()
      == refused("crew.csv: Annie has the same name or email as another operator, on line 4")
  })
}

test "ditto marks in a column of notes don't take a slot off the job" with scenarios {
  with_export(() => {
    write_file("line/job.csv", "slot,picks_per_board,note\nA1,10,\"\nA2,2,\"\nA3,1,\n")
    expect preview() == refused("job.csv: a quoted cell spans lines, on line 2")
  })
}

test "ditto marks don't hide a row that's also a cell short" with scenarios {
  with_export(() => {
    write_file("line/job.csv", "slot,picks_per_board,note,by\nA1,1,,\"\nA2,1,\"\n")
    expect preview() == refused("job.csv: a quoted cell spans lines, on line 2")
  })
}

test "quotes within one line are accepted" with scenarios {
  with_export(() => {
    notes = "A1,10,\"tray, not tape\"\nA2,2,\"7\"\" reel\"\nA3,1,"
    write_file("line/job.csv", "slot,picks_per_board,note\n{notes}\n")
    expect preview() == CommandResult { stdout: whole_plan }
  })
}
