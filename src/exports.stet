// Reads the lead's CSV files. Anything missing or doubled is refused, since a guess could hide a
// runout.
import csv
import smtp
import unicode
import ./forecast { BoardsPerHour, Count, Percent, Supply, Time }
import ./planner { Reel }

// The message names the file, and the line if there is one.
pub data BadExport { message: Text }

type Label = Text
  where it.chars.all(c => not c.is_unsafe_to_print()), "can't have a control character"

type Name = Label where not it.is_empty(), "can't be blank"

data SlotRow is csv.Csv { slot: Name, part: Label, remaining: Count }
data JobRow is csv.Csv { slot: Name, picks_per_board: Count }
data RejectRow is csv.Csv { part: Name, reject_percent: Percent }
data CrewRow is csv.Csv { name: Name, email: Text, role: Role }
type Role = lead | operator

pub data Crew { lead: smtp.Mailbox, operators: List<smtp.Mailbox> }

data Row<T> { line: Int, cells: T }

fn bad_line(file: Str, line: Int, problem: Str) -> BadExport {
  BadExport { message: "{file}: {problem}, on line {line}" }
}

fn read_rows<T: csv.Csv + Owned>(file: Str, text: Str) -> List<Row<T>> {
  var rows = List<Row<T>>()
  {
    var reader = csv.named_reader(text, ',')
    reader.rename_columns(name => name.trim().lower_ascii())
    while reader.next() {
      // A spreadsheet writes a row that was cleared as a line of commas.
      if reader.row.all(cell => cell.is_blank()) { continue }
      cells = reader.decode<T>(csv.RecordOptions { trim_cells: true })
      rows.push(Row { line: reader.line, cells })
    }
  } catch e {
    fail BadExport { message: "{file}: {e}" }
  }

  if rows.is_empty() { fail BadExport { message: "{file}: there are no rows" } }
  rows
}

// Reads a file that has one row for each slot, or for each part.
fn read_table<T: csv.Csv + Owned>(
  file: Str,
  text: Str,
  key_of: fn(T) -> Text,
) -> Map<Text, Row<T>> {
  var table = Map<Text, Row<T>>()
  for row in take read_rows<T>(file, text) {
    key = key_of(row.cells)
    if table.has(key) { fail bad_line(file, row.line, "{key} is listed again") }

    table[key] = row
  }

  table
}

// Returns a reel with its forecast for each row of slots.csv, in the same order.
pub fn read_reels(
  slots_csv: Str,
  job_csv: Str,
  rejects_csv: Str,
  counted_at: Time,
  rate: BoardsPerHour,
) -> List<Reel> {
  slots = read_table<SlotRow>("slots.csv", slots_csv, row => row.slot)
  job = read_table<JobRow>("job.csv", job_csv, row => row.slot)
  rejects = read_table<RejectRow>("rejects.csv", rejects_csv, row => row.part)
  for slot, row in job {
    if not slots.has(slot) {
      fail bad_line("job.csv", row.line, "slot {slot} isn't in slots.csv")
    }
  }

  var reels = List<Reel>()
  for slot, row in slots {
    SlotRow { part, remaining, .. } = row.cells
    var runout: Time? = none
    if job.get(slot)?.cells.picks_per_board is some(picks_per_board) and picks_per_board > 0 {
      if part.is_empty() {
        fail bad_line("slots.csv", row.line, "the job uses slot {slot}, but it has no part")
      }

      percent = rejects.get(part)?.cells.reject_percent
        else fail bad_line("slots.csv", row.line, "part {part} isn't in rejects.csv")
      runout = Supply { remaining, picks_per_board, rejects: percent }.runout(counted_at, rate)
    }

    reels.push(Reel { slot, part, runout })
  }

  reels
}

// A lead who splices too has a row for each role.
pub fn read_crew(crew_csv: Str) -> Crew {
  var leads = List<smtp.Mailbox>(), operators = List<smtp.Mailbox>()
  var names = Set<Text>(), emails = Set<Text>()
  for row in read_rows<CrewRow>("crew.csv", crew_csv) {
    CrewRow { name, email, role } = row.cells
    address = smtp.Address.parse(email)
      else fail bad_line("crew.csv", row.line, "{name}'s email isn't a valid address")
    match role {
      :lead => leads.push(smtp.Mailbox { name, address })
      :operator => {
        // Someone who was counted twice would get two splices at once.
        if not names.add(unicode.name_key(name)) or not emails.add(email.lower_ascii()) {
          fail bad_line(
            "crew.csv",
            row.line,
            "{name} has the same name or email as another operator",
          )
        }

        operators.push(smtp.Mailbox { name, address })
      }
    }
  }

  [lead] = leads
    else fail BadExport { message: "crew.csv: there must be one lead, not {leads.size}" }
  Crew { lead, operators }
}
