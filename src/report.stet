// Puts a plan into words, for the lead and for each operator.
import unicode
import zone { Zone }
import ./forecast { Time }
import ./local_time
import ./planner { Plan, Reel, Splice }

pub data Letter { subject: Text, body: Text }

// `names` has a name for each of the plan's operators.
pub data Report { plan: Plan, names: List<Text>, zone: Zone }
  where names.size == plan.shift.operators

pub fn Report.for_lead(self) -> Letter {
  uncovered = @plan.reels_with(:uncovered).map(reel => @reel_cells(reel) + [@why_uncovered(reel)])
  splices =
    @splices().map(((reel, splice)) => @splice_cells(reel, splice) + [@names[splice.operator]])
  not_due = @plan.reels_with(:not_due).map(reel => @reel_cells(reel))

  verdict = if uncovered.is_empty() {
    "All covered"
  } else {
    "{uncovered.size.with_noun("reel")} UNCOVERED"
  }

  body = [
    "Splice plan for {@period()}\n",
    section("UNCOVERED", reel_columns + ["Why"], uncovered),
    section("SPLICES", splice_columns + ["Operator"], splices),
    section("NO SPLICE THIS SHIFT", reel_columns, not_due),
  ]

  Letter { subject: "{verdict}: splice plan from {@start()}", body: body.join("\n") }
}

pub fn Report.for_operator(self, operator: Size) -> Letter {
  splices = @splices()
    .filter(((_, splice)) => splice.operator == operator)
    .map(((reel, splice)) => @splice_cells(reel, splice))

  body = [
    "{@names[operator]}'s splices for {@period()}\nThis replaces any earlier list for that time.\n",
    section("SPLICES", splice_columns, splices),
  ]

  Letter {
    subject: "{splices.size.with_noun("splice")} for you from {@start()}",
    body: body.join("\n"),
  }
}

// Returns the splices in the order that they begin.
fn Report.splices(self) -> List<(Reel, Splice)> {
  var splices = List<(Reel, Splice)>()
  for entry in @plan.entries {
    if entry.outcome is :splice(splice) { splices.push((entry.reel, splice)) }
  }

  splices.sort_by(((_, splice)) => splice.start)
  splices
}

fn Report.why_uncovered(self, reel: Reel) -> Text {
  runout = reel.runout else panic("an uncovered reel has a runout")
  if runout <= @plan.shift.start { return "already out" }
  if runout <= @plan.shift.start + @plan.shift.splice_time { return "too soon to splice" }
  "no operator is free in time"
}

const reel_columns: List<Text> = ["Slot", "Part", "Runs out"]
const splice_columns: List<Text> = ["From", "To"] + reel_columns

fn Report.reel_cells(self, reel: Reel) -> List<Text> {
  [
    reel.slot,
    reel.part,
    if reel.runout is some(runout) { @time(runout) } else { "not on this job" },
  ]
}

fn Report.splice_cells(self, reel: Reel, splice: Splice) -> List<Text> {
  window: List<Text> = [@time(splice.start), @time(splice.end)]
  window + @reel_cells(reel)
}

fn Report.time(self, time: Time) -> Text { local_time.relative_to(@plan.shift.start, time, @zone) }
fn Report.start(self) -> Text { local_time.in_full(@plan.shift.start, @zone) }
fn Report.period(self) -> Text { "{@start()} to {@time(@plan.shift.end)}" }

fn section(title: Str, columns: [Text], take rows: List<List<Text>>) -> Text {
  if rows.is_empty() { return "{title}: none\n" }
  heading = "{title}: {rows.size}\n"
  rows.insert(0, copy columns)
  heading + unicode.format_table(rows, [])
}
