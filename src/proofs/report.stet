// Lemmas for report.stet's claim that no runout is lost or shown twice.
part of report

proof fn shows_each_entry_once(report: Report, letter: Letter, slot: Text) {
  require report.is_whole_plan(letter)
  claim mentions(letter.sections[0], 0, slot)
      + mentions(letter.sections[1], 2, slot)
      + mentions(letter.sections[2], 0, slot)
    == report.plan.entries.count(entry => entry.reel.slot == slot)

  entries = report.plan.entries
  counts_match(
    letter.sections[0].rows,
    entries.filter(entry => entry.outcome is :uncovered(_)),
    row => row.get(0) == slot,
    entry => entry.reel.slot == slot,
  )
  counts_match(
    letter.sections[1].rows,
    report.schedule(),
    row => row.get(2) == slot,
    pair => pair.0.slot == slot,
  )
  counts_match(
    letter.sections[2].rows,
    entries.filter(entry => entry.outcome is :not_due),
    row => row.get(0) == slot,
    entry => entry.reel.slot == slot,
  )
  outcomes_add_up(entries, slot)
}

proof fn outcomes_add_up(entries: [Entry], slot: Text) {
  claim entries
        .filter(entry => entry.outcome is :uncovered(_))
        .count(entry => entry.reel.slot == slot)
      + splices_of(entries).count(pair => pair.0.slot == slot)
      + entries.filter(entry => entry.outcome is :not_due).count(entry => entry.reel.slot == slot)
    == entries.count(entry => entry.reel.slot == slot)

  if entries.size > 0 { outcomes_add_up(entries[..entries.size - 1], slot) }
}

proof fn counts_match<A: Exact, B: Exact>(
  left: [A],
  right: [B],
  f: fn(A) -> Bool,
  g: fn(B) -> Bool,
) {
  require left.size == right.size, every at in 0..left.size { f(left[at]) == g(right[at]) }
  claim left.count(f) == right.count(g)

  if left.size > 0 {
    counts_match(left[..left.size - 1], right[..right.size - 1], f, g)
  }
}
