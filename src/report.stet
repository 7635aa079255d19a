// Puts a plan into words, for the lead and for each operator.
part proofs/report

import zone { Zone }
import ./exports { Crew }
import ./forecast { Time }
import ./letter { Letter, Section }
import ./local_time
import ./planner { Plan }
import ./reel { Reel }
import ./schedule { Entry, Reason, Splice }

// The plan numbers its operators by their places in the crew.
pub data Report { plan: Plan, crew: Crew, zone: Zone }
  where crew.operators.size == plan.shift.operators

spec fn Report.shows_time(self, cell: Str, time: Time) -> Bool {
  cell == local_time.relative_to(@plan.shift.start, time, @zone)
}

// Whether the row has the reel's slot, part and runout, from this column on.
spec fn Report.shows_reel(self, row: [Text], column: Int, reel: Reel) -> Bool {
  0 <= column <= row.size - 3
    and row[column] == reel.slot
    and row[column + 1] == reel.part
    and match reel.forecast {
      :idle => row[column + 2] == "not on this job"
      :runs_out(runout, _) => @shows_time(row[column + 2], runout)
      :outlasts_calendar(_) => row[column + 2] == "after 9999"
    }
}

// Whether the row names the reel's spare in this column, if the plan uses spares.
spec fn Report.shows_spare(self, row: [Text], column: Int, reel: Reel) -> Bool {
  if @plan.uses_spares {
    match reel.spare {
      some(spare) => row.get(column) == spare.name
      none => row.get(column) == "none"
    }
  }
}

spec fn Report.shows_splice(self, row: [Text], reel: Reel, splice: Splice) -> Bool {
  @shows_reel(row, 2, reel)
    and @shows_spare(row, 5, reel)
    and @shows_time(row[0], splice.start)
    and @shows_time(row[1], splice.end)
}

spec fn Report.lists_reels(self, section: Section, entries: [Entry]) -> Bool {
  section.rows.size == entries.size
    and every at, entry in entries { @shows_reel(section.rows[at], 0, entry.reel) }
}

spec fn Report.lists_splices(self, section: Section, splices: [(Reel, Splice)]) -> Bool {
  section.rows.size == splices.size
    and every at, pair in splices { @shows_splice(section.rows[at], pair.0, pair.1) }
}

spec fn splices_of(entries: [Entry]) -> [(Reel, Splice)] {
  entries.filter_map(entry => match entry.outcome {
    :splice(splice) => some((entry.reel, splice))
    :uncovered(_) | :not_due => none
  })
}

// The plan's splices, in the order that they begin.
spec fn Report.schedule(self) -> [(Reel, Splice)] {
  splices_of(@plan.entries).sorted_by(pair => pair.1.start)
}

// How many of the section's rows have this slot in this column.
spec fn mentions(section: Section, column: Int, slot: Str) -> Int {
  section.rows.count(row => row.get(column) == slot)
}

// Whether this is the lead's letter, with the uncovered reels first.
pub spec fn Report.is_whole_plan(self, letter: Letter) -> Bool {
  opaque
  [uncovered, spliced, not_due] = letter.sections else return false
  letter.to == @crew.lead
    and uncovered.title == "UNCOVERED"
    and (if @plan.uses_spares {
      uncovered.columns == ["Slot", "Part", "Runs out", "New reel", "Why"]
    } else {
      uncovered.columns == ["Slot", "Part", "Runs out", "Why"]
    })
    and @lists_reels(uncovered, @plan.entries.filter(entry => entry.outcome is :uncovered(_)))
    and (every at, entry in @plan.entries.filter(entry => entry.outcome is :uncovered(_)) {
      @shows_spare(uncovered.rows[at], 3, entry.reel)
    })
    and spliced.title == "SPLICES"
    and (if @plan.uses_spares {
      spliced.columns == ["From", "To", "Slot", "Part", "Runs out", "New reel", "Operator"]
    } else {
      spliced.columns == ["From", "To", "Slot", "Part", "Runs out", "Operator"]
    })
    and @lists_splices(spliced, @schedule())
    and (every at, pair in @schedule() {
      @crew.operators.get(pair.1.operator) is some(operator)
        and spliced.rows[at].get(spliced.columns.size - 1) == operator.name
    })
    and not_due.title == "NO SPLICE THIS SHIFT"
    and not_due.columns == ["Slot", "Part", "Runs out"]
    and @lists_reels(not_due, @plan.entries.filter(entry => entry.outcome is :not_due))
}

// Whether this is the operator's letter, with all of their splices and nobody else's.
pub spec fn Report.is_list_for(self, operator: Int, letter: Letter) -> Bool {
  opaque
  [section] = letter.sections else return false
  @crew.operators.get(operator) == letter.to
    and (if @plan.uses_spares {
      section.columns == ["From", "To", "Slot", "Part", "Runs out", "New reel"]
    } else {
      section.columns == ["From", "To", "Slot", "Part", "Runs out"]
    })
    and @lists_splices(section, @schedule().filter(pair => pair.1.operator == operator))
}

pub fn Report.for_lead(self) -> Letter {
  claim @is_whole_plan(result)
  claim result.subject.starts_with("All covered")
    == @plan.entries.all(entry => entry.outcome is not :uncovered(_))

  // No runout is lost or shown twice.
  claim every slot: Text {
    mentions(result.sections[0], 0, slot)
        + mentions(result.sections[1], 2, slot)
        + mentions(result.sections[2], 0, slot)
      == @plan.entries.count(entry => entry.reel.slot == slot)
  } by {
    shows_each_entry_once(self, result, slot)
  }

  uncovered = @plan.entries.filter_map(entry => match entry.outcome {
    :uncovered(reason) => some(@due_cells(entry.reel) + [describe(reason)])
    :splice(_) | :not_due => none
  })

  splices = @splices()
    .map(((reel, splice)) => @splice_cells(reel, splice) + [@crew.operators[splice.operator].name])
  not_due =
    @plan.entries.filter(entry => entry.outcome is :not_due).map(entry => @reel_cells(entry.reel))

  verdict = if uncovered.is_empty() {
    "All covered"
  } else {
    "{uncovered.size.with_noun("reel")} UNCOVERED"
  }

  var opening = "Splice plan for {@period()}"
  if not @plan.uses_spares {
    opening += "\nOnly the first runout of each slot is planned."
  }

  Letter {
    to: @crew.lead,
    subject: "{verdict}: splice plan from {@start()}",
    opening: @with_break_line(opening),
    sections: [
      Section { title: "UNCOVERED", columns: @due_columns() + ["Why"], rows: uncovered },
      Section { title: "SPLICES", columns: @splice_columns() + ["Operator"], rows: splices },
      Section { title: "NO SPLICE THIS SHIFT", columns: reel_columns, rows: not_due },
    ],
  }
}

pub fn Report.for_operator(self, operator: Size) -> Letter {
  require operator < @crew.operators.size
  claim @is_list_for(operator, result)

  splices = @splices()
    .filter(((_, splice)) => splice.operator == operator)
    .map(((reel, splice)) => @splice_cells(reel, splice))

  to = @crew.operators[operator]
  opening = "{to.name}'s splices for {@period()}\nThis replaces any earlier list for that time."
  Letter {
    to,
    subject: "{splices.size.with_noun("splice")} for you from {@start()}",
    opening: @with_break_line(opening),
    sections: [Section { title: "SPLICES", columns: @splice_columns(), rows: splices }],
  }
}

fn Report.with_break_line(self, opening: Str) -> Text {
  crew_break = @plan.shift.crew_break else return opening
  "{opening}\nBreak: {@time(crew_break.start)} to {@time(crew_break.end)}"
}

// Returns the splices in the order that they begin.
fn Report.splices(self) -> List<(Reel, Splice)> {
  claim result == @schedule()

  var splices = List<(Reel, Splice)>()
  for at, entry in @plan.entries {
    invariant splices == splices_of(@plan.entries[..at])

    if entry.outcome is :splice(splice) { splices.push((entry.reel, splice)) }
  }

  splices.sort_by(pair => pair.1.start)
  proof stable_sorts_agree(
    splices,
    @schedule(),
    splices_of(@plan.entries),
    (a, b) => a.1.start < b.1.start,
  )
  splices
}

table describe(reason: Reason) -> Text {
  :no_spare    => "no spare reel"
  :already_out => "already out"
  :too_soon    => "too soon to splice"
  :nobody_free => "no operator is free in time"
}

const reel_columns: List<Text> = ["Slot", "Part", "Runs out"]
const window_columns: List<Text> = ["From", "To"]

fn Report.due_columns(self) -> List<Text> {
  if @plan.uses_spares { reel_columns + ["New reel"] } else { reel_columns }
}

fn Report.splice_columns(self) -> List<Text> { window_columns + @due_columns() }

fn Report.reel_cells(self, reel: Reel) -> List<Text> {
  runs_out: Text = match reel.forecast {
    :idle => "not on this job"
    :runs_out(runout, _) => @time(runout)
    :outlasts_calendar(_) => "after 9999"
  }

  [reel.slot, reel.part, runs_out]
}

fn Report.due_cells(self, reel: Reel) -> List<Text> {
  var cells = @reel_cells(reel)
  if @plan.uses_spares { cells.push(reel.spare?.name else "none") }
  cells
}

fn Report.splice_cells(self, reel: Reel, splice: Splice) -> List<Text> {
  window: List<Text> = [@time(splice.start), @time(splice.end)]
  window + @due_cells(reel)
}

fn Report.time(self, time: Time) -> Text { local_time.relative_to(@plan.shift.start, time, @zone) }
fn Report.start(self) -> Text { local_time.in_full(@plan.shift.start, @zone) }
fn Report.period(self) -> Text { "{@start()} to {@time(@plan.shift.end)}" }
