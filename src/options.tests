// The options that give the shift's times and spans, through the whole program.
import server/scenarios { run_command }
import ./main { preview, refused, timing, with_export }

test "the splice time, the margin and the handover can be chosen" with scenarios {
  with_export(() => {
    plan = preview("--splice-time 90s --margin 10m --handover 7h").stdout
    expect plan.contains("06:28:30  06:30:00  A2")
    expect plan.contains("13:58:30  14:00:00  A3")
  })
}

test "a time zone that isn't known is refused" with scenarios {
  with_export(() => {
    result = run_command("TZ=Europe/Nowhere line {timing} --dry-run")
    expect result.exit_code == 2 and result.stdout == ""
  })
}

test "times that don't fit together are refused" with scenarios {
  with_export(() => {
    expect preview("--start 2027-01-07T05:49")
      == refused("--counted-at is after the plan's start, Thu 7 Jan 2027 05:49:00 UTC")
    expect preview("--start 2027-01-07T14:00")
      == refused("--shift-end isn't after the plan's start, Thu 7 Jan 2027 14:00:00 UTC")
    expect preview("--start 06:00")
      == refused("--start must be a date and a time, such as 2027-01-07T06:00")
  })
}

test "a number that's out of range is refused" with scenarios {
  with_export(() => {
    for option in [
      "--splice-time 0s",
      "--splice-time 1.5s",
      "--margin=-1s",
      "--handover 99999999h",
    ] {
      result = preview(option)
      expect result.exit_code == 2 and result.stdout == ""
    }

    stopped = run_command("line --dry-run {timing.replace("60", "0")}")
    expect stopped.exit_code == 2 and stopped.stderr.contains("must be more than 0")
  })
}
