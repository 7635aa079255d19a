// These tests run the real main on a simulated machine.
import time
import server/scenarios {
  CommandResult, checkpoint, move_clock, remove_file, run_command, write_file,
}

const timing = "--boards-per-hour 60 --counted-at 2027-01-07T05:50 --shift-end 2027-01-07T14:00"

// Runs a scene that begins at 05:57:30, so that a plan starts at 06:00.
fn with_export(scene: fn()) {
  files: [(Str, [u8])] = [
    ("line/slots.csv", "slot,part,remaining\nA1,R1,1000\nA2,C1,100\nA3,U1,900\n"),
    ("line/job.csv", "slot,picks_per_board\nA1,10\nA2,2\nA3,1\n"),
    ("line/rejects.csv", "part,reject_percent\nR1,1.5\nC1,0\nU1,0\n"),
    (
      "line/crew.csv",
      "name,email,role\nLee,lee@x.test,lead\nAnn,ann@x.test,operator\nBo,bo@x.test,operator\n",
    ),
  ]

  scenarios.run(main, autostart: false, files: files, () => {
    now = time.parse("2027-01-07T05:57:30Z") else panic("that's a time")
    move_clock(now - Moment.from_ms(checkpoint().at))
    scene()
  })
}

const whole_plan = """
  Splice plan for Thu 7 Jan 2027 06:00:00 UTC to 14:00:00

  UNCOVERED: none

  SPLICES: 2
  From      To        Slot  Part  Runs out  Operator
  06:32:00  06:35:00  A2    C1    06:40:00  Ann
  07:20:00  07:23:00  A1    R1    07:28:00  Bo

  NO SPLICE THIS SHIFT: 1
  Slot  Part  Runs out
  A3    U1    20:50:00

  """

fn preview(more: Str = "") -> CommandResult { run_command("line {timing} {more}") }

fn refused(message: Str) -> CommandResult {
  CommandResult { exit_code: 2, stderr: "splice-mailer: {message}\n" }
}

test "the plan is printed" with scenarios {
  with_export(() => { expect preview() == CommandResult { stdout: whole_plan } })
}

test "an uncovered reel makes it exit with 1" with scenarios {
  with_export(() => {
    result = preview("--start 2027-01-07T06:37")
    expect result.exit_code == 1
    expect result.stdout.contains("A2    C1    06:40:00  too soon to splice\n")
  })
}

test "the splice time, the margin and the handover can be chosen" with scenarios {
  with_export(() => {
    plan = preview("--splice-time 90s --margin 10m --handover 7h").stdout
    expect plan.contains("06:28:30  06:30:00  A2")
    expect plan.contains("13:58:30  14:00:00  A3")
  })
}

test "times that don't fit together are refused" with scenarios {
  with_export(() => {
    expect preview("--start 2027-01-07T05:49")
      == refused("--counted-at is after the plan's start, Thu 7 Jan 2027 05:49:00 UTC")
    expect preview("--start 2027-01-07T14:00")
      == refused("--shift-end isn't after the plan's start, Thu 7 Jan 2027 14:00:00 UTC")
    expect preview("--start 06:00")
      == refused("--start must be a date and a time, such as 2027-01-07T06:00")
  })
}

test "a number that's out of range is refused" with scenarios {
  with_export(() => {
    for option in [
      "--splice-time 0s",
      "--splice-time 1.5s",
      "--margin=-1s",
      "--handover 99999999h",
    ] {
      result = preview(option)
      expect result.exit_code == 2 and result.stdout == ""
    }

    stopped = run_command("line {timing.replace("60", "0")}")
    expect stopped.exit_code == 2 and stopped.stderr.contains("must be more than 0")
  })
}

test "a bad or missing file is named" with scenarios {
  with_export(() => {
    write_file("line/rejects.csv", "part,reject_percent\nR1,1\n")
    expect preview() == refused("slots.csv: part C1 isn't in rejects.csv, on line 3")
    remove_file("line/job.csv")
    expect preview() == refused("\"line/job.csv\": no such file or folder")
  })
}
