// Helpers for tests that give a line of their own, and expect the whole plan that's printed.
import server/scenarios { CommandResult, run_command, write_file }
import ./main { with_export }

// A line and how it's planned. Each file is given by its rows. Unless a test says otherwise, each
// slot uses a part a minute with no rejects, and is counted as the plan starts.
pub data Line {
  slots: Text,
  job: Text? = none,
  rejects: Text? = none,
  spares: Text? = none,
  operators: List<Text> = ["Ann"],
  boards_per_hour: Text = "60",
  counted_at: Text? = none,
  start: Text = "2027-01-07T09:00:00",
  end: Text = "2027-01-07T14:00:00",
  crew_break: (Text, Text)? = none,
  spans: Text = "",  // Any of --splice-time, --margin and --handover.
}

pub const break_at_ten: (Text, Text) = ("2027-01-07T10:00:00", "2027-01-07T10:30:00")

// Returns a row for each name in this column of slots.csv, with the same number for them all.
fn Line.same_for_each(self, column: Size, number: Int) -> Text {
  rows = @slots.lines().map(row => "{row.split(',').list()[column]},{number}")
  Set.of(rows).keys().join("\n")
}

pub fn Line.write_files(self) {
  job = @job else @same_for_each(0, 1)
  rejects = @rejects else @same_for_each(1, 0)
  operators = @operators.map(name => "{name},{name}@x.test,operator\n").join("")
  write_file("line/slots.csv", "slot,part,remaining\n{@slots}\n")
  write_file("line/job.csv", "slot,picks_per_board\n{job}\n")
  write_file("line/rejects.csv", "part,reject_percent\n{rejects}\n")
  write_file("line/crew.csv", "name,email,role\nLee,lee@x.test,lead\n{operators}")
  if @spares is some(rows) {
    write_file("line/spares.csv", "reel,part,remaining\n{rows}\n")
  }
}

pub fn Line.preview(self) -> CommandResult {
  var command = "line --dry-run --boards-per-hour {@boards_per_hour} {@spans}"
  command += " --counted-at {@counted_at else @start} --start {@start} --shift-end {@end}"
  if @spares is not none { command += " --spares line/spares.csv" }
  if @crew_break is some((start, end)) { command += " --break-start {start} --break-end {end}" }
  run_command(command)
}

pub fn Line.expect_plan(self, exit_code: u8, stdout: Str) {
  with_export(() => {
    @write_files()
    expect @preview() == CommandResult { exit_code, stdout }
  })
}
