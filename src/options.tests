// The options that give the shift's times and spans, through the whole program.
import server/scenarios { run_command }
import ./line { Line }
import ./main { preview, refused, timing, with_export }

test "the splice time, the margin and the handover can be chosen" with scenarios {
  with_export(() => {
    plan = preview("--splice-time 90s --margin 10m --handover 7h").stdout
    expect plan.contains("06:28:30  06:30:00  A2")
    expect plan.contains("13:58:30  14:00:00  A3")
  })
}

test "a reel is due up to the last second of the handover that was chosen" with scenarios {
  line = Line {
    slots: "F1,P1,40\nF2,P2,41\nF3,P3,360\nF4,P4,361",
    spans: "--splice-time 90s --margin 10m --handover 1h",
  }

  line.expect_plan(0, """
    Splice plan for Thu 7 Jan 2027 09:00:00 UTC to 14:00:00
    Only the first runout of each slot is planned.

    UNCOVERED: none

    SPLICES: 3
    From      To        Slot  Part  Runs out  Operator
    09:28:00  09:29:30  F1    P1    09:40:00  Ann
    09:29:30  09:31:00  F2    P2    09:41:00  Ann
    13:58:30  14:00:00  F3    P3    15:00:00  Ann

    NO SPLICE THIS SHIFT: 1
    Slot  Part  Runs out
    F4    P4    15:01:00

    """)
}

// By their offsets, the times are 09:00, 09:00 and 14:00 in UTC.
test "with no margin, a splice still ends before its runout" with scenarios {
  line = Line {
    slots: "F1,P1,175\nF2,P2,1000\nF3,P3,50",
    job: "F1,1\nF2,7\nF3,0",
    rejects: "P1,0\nP2,2.5",
    operators: ["Ann", "Bo"],
    boards_per_hour: "87.5",
    counted_at: "2027-01-07T10:00+01:00",
    start: "2027-01-07T09:00Z",
    end: "2027-01-07T09:00-05:00",
    spans: "--margin 0s",
  }

  line.expect_plan(0, """
    Splice plan for Thu 7 Jan 2027 09:00:00 UTC to 14:00:00
    Only the first runout of each slot is planned.

    UNCOVERED: none

    SPLICES: 2
    From      To        Slot  Part  Runs out  Operator
    10:32:00  10:35:00  F2    P2    10:35:18  Ann
    10:56:00  10:59:00  F1    P1    11:00:00  Bo

    NO SPLICE THIS SHIFT: 1
    Slot  Part  Runs out
    F3    P3    not on this job

    """)
}

test "a time zone that isn't known is refused" with scenarios {
  with_export(() => {
    result = run_command("TZ=Europe/Nowhere line {timing} --dry-run")
    expect result.exit_code == 2 and result.stdout == ""
  })
}

test "times that don't fit together are refused" with scenarios {
  with_export(() => {
    expect preview("--start 2027-01-07T05:49")
      == refused("--counted-at is after the plan's start, Thu 7 Jan 2027 05:49:00 UTC")
    expect preview("--start 2027-01-07T14:00")
      == refused("--shift-end isn't after the plan's start, Thu 7 Jan 2027 14:00:00 UTC")
    expect preview("--start 06:00")
      == refused("--start must be a date and a time, such as 2027-01-07T06:00")
  })
}

test "a number that's out of range is refused" with scenarios {
  with_export(() => {
    for option in [
      "--splice-time 0s",
      "--splice-time 1.5s",
      "--margin=-1s",
      "--handover 99999999h",
    ] {
      result = preview(option)
      expect result.exit_code == 2 and result.stdout == ""
    }

    stopped = run_command("line --dry-run {timing.replace("60", "0")}")
    expect stopped.exit_code == 2 and stopped.stderr.contains("must be more than 0")
  })
}
