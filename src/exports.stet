// Reads the lead's CSV files. Anything missing or doubled is refused, since a guess could hide a
// runout.
import csv
import smtp
import unicode
import ./forecast { BoardsPerHour, Count, Forecast, Percent, Supply, Time }
import ./reel { Reel }
import ./runouts
import ./stock { Spare }

// The message names the file, and the line if there is one.
pub data BadExport { message: Text }

type Label = Text
  where it.chars.all(c => not c.is_unsafe_to_print()), "can't have a control character"

type Name = Label where not it.is_blank(), "can't be blank"

data SlotRow is csv.Csv { slot: Name, part: Label, remaining: Count }
data JobRow is csv.Csv { slot: Name, picks_per_board: Count }
data RejectRow is csv.Csv { part: Name, reject_percent: Percent }
data SpareRow is csv.Csv { reel: Name, part: Name, remaining: Count }
data CrewRow is csv.Csv { name: Name, email: Text, role: Role }
type Role = lead | operator

// csv only trims ASCII spaces, and a pasted cell often has another kind that looks the same.
trait Trimmed { trimmed(self) -> Self }

SlotRow is Trimmed {
  fn trimmed(self) -> SlotRow {
    SlotRow { ..self, slot: unicode.trim(@slot), part: unicode.trim(@part) }
  }
}

JobRow is Trimmed {
  fn trimmed(self) -> JobRow { JobRow { ..self, slot: unicode.trim(@slot) } }
}

RejectRow is Trimmed {
  fn trimmed(self) -> RejectRow { RejectRow { ..self, part: unicode.trim(@part) } }
}

SpareRow is Trimmed {
  fn trimmed(self) -> SpareRow {
    SpareRow { ..self, reel: unicode.trim(@reel), part: unicode.trim(@part) }
  }
}

CrewRow is Trimmed {
  fn trimmed(self) -> CrewRow {
    CrewRow { ..self, name: unicode.trim(@name), email: unicode.trim(@email) }
  }
}

pub data Crew { lead: smtp.Mailbox, operators: List<smtp.Mailbox> }

data Row<T> { line: Int, cells: T }

// The rows of three files, before they've been checked against each other.
pub type Export { slots: List<Row<SlotRow>>, job: List<Row<JobRow>>, rejects: List<Row<RejectRow>> }

fn bad_line(file: Str, line: Int, problem: Str) -> BadExport {
  BadExport { message: "{file}: {problem}, on line {line}" }
}

spec fn is_cleared(cells: [List<u8>]) -> Bool {
  cells.all(cell => utf8_chars(cell).all(char => is_blank_char(char)))
}

spec fn filled_rows(text: [u8]) -> Int {
  csv.table_of(text, ',').count(cells => not is_cleared(cells))
}

// How many rows below the header have something in them.
spec fn rows_in(text: Str) -> Int {
  filled_rows(csv.after_records(csv.without_bom(text, true), ',', false, 1))
}

spec fn are_on_one_line(cells: [List<u8>]) -> Bool {
  every cell in cells { not cell.has('\n') and not cell.has('\r') }
}

// Whether no row, not even the header or a blank one, takes in any of the next line.
spec fn swallows_no_line(text: Str) -> Bool {
  csv.table_of(csv.without_bom(text, true), ',').all(cells => are_on_one_line(cells))
}

// Two stray quotes, such as ditto marks, are valid CSV for one cell with all that's between them.
// Nothing tells that apart from a note of several lines, so both are refused.
fn refuse_multiline_cells(file: Str, line: Int, cells: [Text]) {
  if cells.any(cell => cell.has('\n') or cell.has('\r')) {
    fail bad_line(file, line, "a quoted cell spans lines")
  }
}

fn read_rows<T: csv.Csv + Owned + Trimmed>(file: Str, text: Str) -> List<Row<T>> {
  claim if succeeds { result.size == rows_in(text) }
  claim if succeeds { swallows_no_line(text) }

  var rows = List<Row<T>>()
  {
    var reader = csv.named_reader(text, ',')
    refuse_multiline_cells(file, reader.line, reader.names)
    proof csv.table_splits_at_first_record(reader.names, csv.without_bom(text, true), ',')
    reader.rename_columns(name => unicode.trim(name).lower_ascii())
    while reader.next() {
      invariant reader.separator_byte() == ',' and not reader.is_exact()
      invariant rows.size + filled_rows(reader.remaining()) == rows_in(text)
      invariant swallows_no_line(text)
        == csv.table_of(reader.remaining(), ',').all(cells => are_on_one_line(cells))

      refuse_multiline_cells(file, reader.line, reader.row)

      // A spreadsheet writes a row that was cleared as a line of commas.
      if reader.row.all(cell => cell.is_blank()) { continue }
      cells = reader.decode<T>(csv.RecordOptions { trim_cells: true }).trimmed()
      rows.push(Row { line: reader.line, cells })
    }
  } catch failure {
    fail match failure {
      BadExport(e) => e
      csv.ParseError(e) => BadExport { message: "{file}: {e}" }
      csv.RecordError(e) => BadExport { message: "{file}: {e}" }
    }
  }

  if rows.is_empty() { fail BadExport { message: "{file}: there are no rows" } }
  rows
}

pub fn read_export(slots_csv: Str, job_csv: Str, rejects_csv: Str) -> Export {
  claim if succeeds {
    result.slots.size == rows_in(slots_csv)
      and result.job.size == rows_in(job_csv)
      and result.rejects.size == rows_in(rejects_csv)
  }

  claim if succeeds {
    swallows_no_line(slots_csv) and swallows_no_line(job_csv) and swallows_no_line(rejects_csv)
  }

  Export {
    slots: read_rows<SlotRow>("slots.csv", slots_csv),
    job: read_rows<JobRow>("job.csv", job_csv),
    rejects: read_rows<RejectRow>("rejects.csv", rejects_csv),
  }
}

spec fn has_no_repeats<T>(rows: [Row<T>], key_of: fn(T) -> Text) -> Bool {
  every j in 0..rows.size {
    every i in 0..j { key_of(rows[i].cells) != key_of(rows[j].cells) }
  }
}

spec fn Export.is_on_job(self, slot: Str) -> Bool {
  any row in @job { row.cells.slot == slot and row.cells.picks_per_board > 0 }
}

// Whether nothing is listed twice, and nothing that a forecast needs is missing.
spec fn Export.is_complete(self) -> Bool {
  has_no_repeats(@slots, row => row.slot)
    and has_no_repeats(@job, row => row.slot)
    and has_no_repeats(@rejects, row => row.part)
    and (every used in @job {
      any row in @slots { row.cells.slot == used.cells.slot }
    })
    and (every row in @slots {
      if @is_on_job(row.cells.slot) {
        any reject in @rejects { reject.cells.part == row.cells.part }
      }
    })
}

// Whether the reel is this row's, and is forecast from the row's count, the picks of its slot and
// the reject rate of its part.
spec fn Export.is_reel_of(
  self,
  row: SlotRow,
  reel: Reel,
  counted_at: Time,
  rate: BoardsPerHour,
) -> Bool {
  reel.slot == row.slot
    and reel.part == row.part
    and @is_on_job(row.slot) == (reel.forecast is not :idle)
    and reel.forecast.is_exact(counted_at, rate)
    and reel.feeds_from is none
    and reel.spare is none
    and every used in @job {
      every reject in @rejects {
        if used.cells.slot == row.slot
            and used.cells.picks_per_board > 0
            and reject.cells.part == row.part {
          reel.forecast.supply() == Supply {
            remaining: row.remaining,
            picks_per_board: used.cells.picks_per_board,
            rejects: reject.cells.reject_percent,
          }
        }
      }
    }
}

// Returns where each slot, part or reel is in a file, which may only list it once.
fn index_rows<T>(file: Str, rows: [Row<T>], key_of: fn(T) -> Text) -> Map<Text, Size> {
  claim succeeds == has_no_repeats(rows, key_of)
  claim if succeeds {
    every at, row in rows { result.get(key_of(row.cells)) == at }
  }

  claim if succeeds {
    every key, at in result { at < rows.size and key_of(rows[at].cells) == key }
  }

  var index = Map<Text, Size>()
  for at, row in rows {
    invariant every key, i in index { i < at and key_of(rows[i].cells) == key }
    invariant every i in 0..at { index.get(key_of(rows[i].cells)) == i }

    key = key_of(row.cells)
    if index.has(key) { fail bad_line(file, row.line, "{key} is listed again") }

    index[key] = at
  }

  index
}

// Returns a reel with its forecast for each row of slots.csv, in the same order.
pub fn Export.reels(self, counted_at: Time, rate: BoardsPerHour) -> List<Reel> {
  claim succeeds == @is_complete()
  claim if succeeds { runouts.are_first_reels(result, counted_at, rate) }
  claim if succeeds {
    result.size == @slots.size
      and every at, row in @slots { @is_reel_of(row.cells, result[at], counted_at, rate) }
  }

  slots = index_rows("slots.csv", @slots, row => row.slot)
  job = index_rows("job.csv", @job, row => row.slot)
  rejects = index_rows("rejects.csv", @rejects, row => row.part)
  for row in @job {
    if not slots.has(row.cells.slot) {
      fail bad_line("job.csv", row.line, "slot {row.cells.slot} isn't in slots.csv")
    }
  }

  var reels = List<Reel>()
  for done, row in @slots {
    invariant every i in 0..done { @is_reel_of(@slots[i].cells, reels[i], counted_at, rate) }

    SlotRow { slot, part, remaining } = row.cells
    picks_per_board: Count = if job.get(slot) is some(at) {
      @job[at].cells.picks_per_board
    } else {
      0
    }

    var forecast: Forecast = :idle
    if picks_per_board > 0 {
      if part.is_empty() {
        fail bad_line("slots.csv", row.line, "the job uses slot {slot}, but it has no part")
      }

      at = rejects.get(part)
        else fail bad_line("slots.csv", row.line, "part {part} isn't in rejects.csv")
      percent = @rejects[at].cells.reject_percent
      forecast = Supply { remaining, picks_per_board, rejects: percent }.forecast(counted_at, rate)
    }

    reels.push(Reel { slot, part, forecast })
  }

  reels
}

// Returns a spare for each row, in the same order.
pub fn read_spares(file: Str, spares_csv: Str) -> List<Spare> {
  claim if succeeds {
    result.size == rows_in(spares_csv)
      and swallows_no_line(spares_csv)
      and stock.are_distinct(result)
  }

  claim if succeeds {
    any spares_of(_, rows) returned spares { spares == result and rows.size == result.size }
  }

  spares_of(file, read_rows<SpareRow>(file, spares_csv))
}

fn spares_of(file: Str, rows: [Row<SpareRow>]) -> List<Spare> {
  claim succeeds == has_no_repeats(rows, row => row.reel)
  claim if succeeds {
    result.size == rows.size and every at, row in rows {
      result[at].name == row.cells.reel
        and result[at].part == row.cells.part
        and result[at].remaining == row.cells.remaining
    }
  }

  // Nothing looks a spare up by name, but building the index refuses one that's listed twice.
  _ = index_rows(file, rows, row => row.reel)
  rows.map(row => Spare {
    name: row.cells.reel,
    part: row.cells.part,
    remaining: row.cells.remaining,
  })
}

pub fn read_crew(crew_csv: Str) -> Crew {
  claim if succeeds {
    any crew_of(rows) returned crew { crew == result and rows.size == rows_in(crew_csv) }
  }

  claim if succeeds { swallows_no_line(crew_csv) }

  crew_of(read_rows<CrewRow>("crew.csv", crew_csv))
}

// Whether these are the people who have the role, in order, each with their own address.
spec fn are_listed_as(role: Role, people: [smtp.Mailbox], rows: [Row<CrewRow>]) -> Bool {
  listed = rows.filter(row => row.cells.role == role)
  people.size == listed.size and every at, person in people {
    person.name == listed[at].cells.name and person.address.as_str() == listed[at].cells.email
  }
}

// A lead who splices too has a row for each role.
fn crew_of(rows: [Row<CrewRow>]) -> Crew {
  claim if succeeds {
    are_listed_as(:lead, [result.lead], rows) and are_listed_as(:operator, result.operators, rows)
  }

  // Someone who was counted twice would get two splices at once.
  claim if succeeds {
    every j, later in result.operators {
      every earlier in result.operators[..j] {
        unicode.name_key(earlier.name) != unicode.name_key(later.name)
          and earlier.address.as_str().lower_ascii() != later.address.as_str().lower_ascii()
      }
    }
  }

  var leads = List<smtp.Mailbox>(), operators = List<smtp.Mailbox>()
  var names = Set<Text>(), emails = Set<Text>()
  for done, row in rows {
    invariant are_listed_as(:lead, leads, rows[..done])
    invariant every operator in operators {
      names.has(unicode.name_key(operator.name))
        and emails.has(operator.address.as_str().lower_ascii())
    }

    CrewRow { name, email, role } = row.cells
    address = smtp.Address.parse(email)
      else fail bad_line("crew.csv", row.line, "{name}'s email isn't a valid address")
    match role {
      :lead => leads.push(smtp.Mailbox { name, address })
      :operator => {
        if not names.add(unicode.name_key(name)) or not emails.add(email.lower_ascii()) {
          fail bad_line(
            "crew.csv",
            row.line,
            "{name} has the same name or email as another operator",
          )
        }

        operators.push(smtp.Mailbox { name, address })
      }
    }
  }

  [lead] = leads
    else fail BadExport { message: "crew.csv: there must be one lead, not {leads.size}" }
  Crew { lead, operators }
}
