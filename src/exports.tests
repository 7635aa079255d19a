import random
import ./forecast { Picks }

fn reels_from(slots: Str = "A1,R1,100", job: Str = "A1,2", rejects: Str = "R1,0") -> List<Reel> {
  read_export(
    "slot,part,remaining\n{slots}",
    "slot,picks_per_board\n{job}",
    "part,reject_percent\n{rejects}",
  ).reels(1000, 60)
}

fn problem(slots: Str = "A1,R1,100", job: Str = "A1,2", rejects: Str = "R1,0") -> Text {
  _ = reels_from(slots, job, rejects) catch e { return e.message }
  "no problem"
}

fn runs_out(time: Time, remaining: Count, picks_per_board: Picks, rejects: Percent) -> Forecast {
  :runs_out(time, Supply { remaining, picks_per_board, rejects })
}

test "each slot is forecast from its own picks and its part's reject rate" {
  expect reels_from("A1,R1,100\nA2,C1,100\nA3,R1,100", "A3,5\nA2,1\nA1,2", "C1,0.5\nU9,3\nR1,10")
    == [
      Reel { slot: "A1", part: "R1", forecast: runs_out(1000 + 45 * 60, 100, 2, 10) },
      Reel { slot: "A2", part: "C1", forecast: runs_out(1000 + 99 * 60, 100, 1, 0.5) },
      Reel { slot: "A3", part: "R1", forecast: runs_out(1000 + 18 * 60, 100, 5, 10) },
    ]
}

test "a slot that the job doesn't use is kept, and needs no part or reject rate" {
  expect reels_from("A1,X,100\nA2,,0", "A1,0") == [
    Reel { slot: "A1", part: "X", forecast: :idle },
    Reel { slot: "A2", part: "", forecast: :idle },
  ]
}

test "a reel that the job doesn't use never runs out" {
  expect reels_from("A1,R1,{each(0, 5000)}", "A1,0", "R1,1")[0].forecast == :idle
}

test "a spreadsheet's export is read" {
  slots = "\u{feff}Remaining, Slot ,Feeder,PART\r\n 100 ,A1,8mm,\"R1\"\r\n,,,\r\n\r\n"
  expect read_export(slots, "slot,picks_per_board\nA1,2", "part,reject_percent\nR1,0")
      .reels(1000, 60)
    == reels_from()
}

type Note = plain | quoted | like_a_row

table note_cell(note: Note) -> Str {
  :plain      => "7"
  :quoted     => "\"8mm, 13\"\" reel\""
  :like_a_row => "\"A9,R9,9,checked\""
}

data Written { remaining: Count, part: u8, note: Note, is_after_gap: Bool }

test "each row is read from its own cells, wherever the columns are" (
  first: Written,
  others: List<Written>,
  seed: u8,
  uses_crlf: Bool,
) {
  var order = [0, 1, 2, 3], rng = random.new(seed)
  rng.shuffle(edit order)

  var table: List<List<Text>> = [["slot", "part", "remaining", "note"]]
  var expected = List<SlotRow>()
  for index, row in List.filled(1, first) + others {
    if row.is_after_gap { table.push(["", " ", "", ""]) }
    table.push(["A{index}", "R{row.part}", "{row.remaining}", note_cell(row.note)])
    expected.push(SlotRow { slot: "A{index}", part: "R{row.part}", remaining: row.remaining })
  }

  lines = table.map(cells => order.map(column => cells[column]).join(","))
  text = lines.join(if uses_crlf { "\r\n" } else { "\n" })
  expect read_rows<SlotRow>("slots.csv", text).map(row => row.cells) == expected
}

// What someone might type in a text editor, with no thought for CSV's rules.
table Typed   | cell: Str {
  word        | "note"
  ditto       | "\""
  inches      | "13\""
  left_open   | "\"big"
  open_list   | "\"big, red"
  closed_list | "\"big, red\""
}

// The first note is in the header.
test "whatever is typed in an ignored column, each line is read as its row or the file is refused" (
  notes: [Typed; 4],
  uses_crlf: Bool,
) {
  expected = List.filled_by(3, index => JobRow { slot: "A{index}", picks_per_board: index + 1 })
  var table: List<List<Text>> = [["slot", "picks_per_board"]]
  for row in expected { table.push([row.slot, "{row.picks_per_board}"]) }

  column = each(0..3)
  for index, edit cells in table { cells.insert(column, notes[index].cell) }

  text = table.map(cells => cells.join(",")).join(if uses_crlf { "\r\n" } else { "\n" })
  rows = read_rows<JobRow>("job.csv", text) catch _ {
    expect notes.any(note => note is not :word | :closed_list)
    return
  }

  expect rows.map(row => row.cells) == expected
}

test "however many cells a line has, and however it ends, it isn't swallowed by the one before" {
  var endings: List<Text> = [""]
  for note in Typed.all {
    endings.push(",{note.cell}")
    for other in Typed.all { endings.push(",{note.cell},{other.cell}") }
  }

  line_break = each("\n", "\r\n", "\r")
  for first in endings {
    for second in endings {
      text = "slot,picks_per_board,note,by\nA1,1{first}{line_break}A2,2{second}\n"
      rows = read_rows<JobRow>("job.csv", text) catch _ { continue }
      expect rows.map(row => row.cells.slot) == ["A1", "A2"]
    }
  }
}

test "a cell that spans lines is refused, even in an ignored column or a blank row" {
  line_break = each("\n", "\r\n", "\r")
  row = each("A2,1,\"R1,{line_break}R2\"", "A2,1,\"R1{line_break}\"", ",,\"{line_break}\"")
  expect read_rows<JobRow>(
    "job.csv",
    "slot,picks_per_board,note\nA1,2,\"R3,R4,R5\"\n\n{row}",
  ) fails BadExport { message: "job.csv: a quoted cell spans lines, on line 4" }
}

test "each of the five files is named if a cell in it spans lines" {
  spans = "a quoted cell spans lines, on line 2"
  expect problem(slots: "A1,\"R\n1\",1") == "slots.csv: {spans}"
  expect problem(job: "\"A1\n\",2") == "job.csv: {spans}"
  expect problem(rejects: "R1,\"0\n\"") == "rejects.csv: {spans}"
  expect spares_problem("\"\nR1\",RES,1") == "stock.csv: {spans}"
  expect crew_problem("Ann,\"a@x.test>\r\nDATA\",lead") == "crew.csv: {spans}"
}

test "a quote in the header doesn't hide the first row" {
  expect read_rows<JobRow>("job.csv", "slot,picks_per_board,\"\nA1,2,\"\nA2,1,") fails BadExport {
    message: "job.csv: a quoted cell spans lines, on line 1",
  }
}

test "a header that spans lines is named by its own line" {
  expect read_rows<JobRow>("job.csv", "\n\nslot,picks_per_board,\"a\nb\"\nA1,2,") fails BadExport {
    message: "job.csv: a quoted cell spans lines, on line 3",
  }
}

test "a column that's there twice is refused, even if it's spelled differently" {
  expect read_rows<SlotRow>(
    "slots.csv",
    "slot,part,remaining,Remaining\nA1,R1,100,5",
  ) fails BadExport { message: "slots.csv: two columns have the same name, on line 1" }
}

test "a quote that isn't closed doesn't hide the rows after it" {
  expect problem(job: "A1,\"2\nA2,1") == "job.csv: a quote isn't closed, on line 2"
}

test "nothing that's missing is guessed" {
  expect problem(job: "A1,2\nA2,1") == "job.csv: slot A2 isn't in slots.csv, on line 3"
  expect problem(rejects: "R2,1") == "slots.csv: part R1 isn't in rejects.csv, on line 2"
  expect problem(slots: "A1,,5") == "slots.csv: the job uses slot A1, but it has no part, on line 2"
  expect problem(job: "") == "job.csv: there are no rows"
}

test "a slot or a part that's listed twice is refused" {
  expect problem(slots: "A1,R1,100\nA1 ,R1,5") == "slots.csv: A1 is listed again, on line 3"
  expect problem(job: "A1,2\nA1,2") == "job.csv: A1 is listed again, on line 3"
  expect problem(rejects: "R1,0\nR1,2") == "rejects.csv: R1 is listed again, on line 3"
}

// A cell that's pasted from a web page or a PDF often ends in a no-break space.
test "no kind of space around a name makes it another name" {
  space = each(" ", "\u{a0}", "\u{202f}", "\u{3000}")
  expect problem(slots: "A1,R1,100\nA1{space},R1,5") == "slots.csv: A1 is listed again, on line 3"
  expect problem(rejects: "R1,0\n{space}R1,50") == "rejects.csv: R1 is listed again, on line 3"
  expect problem(slots: "{space},R1,1") == "slots.csv: slot: can't be blank, on line 2"
  expect reels_from(slots: "A1{space},{space}R1,100") == reels_from()
  expect reels_from(job: "A1{space},2", rejects: "R1{space},0") == reels_from()
  expect read_rows<CrewRow>("crew.csv", "name{space},email,role\nAnn{space},a@x.test{space},lead")
      .map(row => row.cells)
    == [CrewRow { name: "Ann", email: "a@x.test", role: :lead }]
}

test "a bad cell is refused with its place" {
  expect problem(slots: "A1,R1,-1") == "slots.csv: remaining: can't be negative, on line 2"
  expect problem(slots: "A1,R1,")
    == "slots.csv: remaining: is empty, but must be a whole number, on line 2"
  expect problem(slots: ",R1,1") == "slots.csv: slot: can't be blank, on line 2"
  expect problem(slots: "A1,R\u{1b}1,1")
    == "slots.csv: part: can't have a control character, on line 2"
  expect problem(job: "A1,1.5") == "job.csv: picks_per_board: must be a whole number, on line 2"
  expect problem(rejects: "R1,101")
    == "rejects.csv: reject_percent: must be from 0 to 100, on line 2"
}

test "a reject rate isn't rounded" {
  expect problem(rejects: "R1,0.1234567")
    == "rejects.csv: reject_percent: must be a number with at most 6 decimal places, on line 2"
}

test "a row that was cut short is refused" {
  expect problem(rejects: "R1")
    == "rejects.csv: a row has a different number of cells than the header, on line 2"
}

test "a missing column is named" {
  expect read_rows<JobRow>("job.csv", "slot,picks\nA1,2") fails BadExport {
    message: "job.csv: picks_per_board: there's no column with this name (no field matches 'picks'), on line 2",
  }
}

fn spares_problem(rows: Str) -> Text {
  _ = read_spares("stock.csv", "reel,part,remaining\n{rows}") catch e { return e.message }
  "no problem"
}

test "the spares are read in order, as the other files are" {
  text = "\u{feff}Remaining,Shelf, PART ,Reel\r\n500,3,RES\u{a0}, R7\r\n,,,\r\n0,1,CAP,C1\u{a0}\r\n"
  expect read_spares("stock.csv", text) == [
    Spare { name: "R7", part: "RES", remaining: 500 },
    Spare { name: "C1", part: "CAP", remaining: 0 },
  ]
}

test "a spare that's listed twice is refused, even for another part" {
  expect spares_problem("R1,RES,100\nR1{each("", "\u{a0}")},CAP,500")
    == "stock.csv: R1 is listed again, on line 3"
}

test "a spare needs a name, a part and a count" {
  blank = each("", "\u{a0}")
  expect spares_problem("{blank},RES,1") == "stock.csv: reel: can't be blank, on line 2"
  expect spares_problem("R1,{blank},1") == "stock.csv: part: can't be blank, on line 2"
  expect spares_problem("R1,RES,-1") == "stock.csv: remaining: can't be negative, on line 2"
  expect spares_problem("") == "stock.csv: there are no rows"
}

fn crew_problem(rows: Str) -> Text {
  _ = read_crew("name,email,role\n{rows}") catch e { return e.message }
  "no problem"
}

test "the crew is a lead and the operators in order, and the lead may be one of them" {
  crew =
    read_crew("name,email,role\nZoë,z@x.test,operator\nLee,l@x.test,lead\nLee,l@x.test,operator")
  expect crew.lead.address.as_str() == "l@x.test"
  expect crew.operators.map(operator => "{operator.name} {operator.address.as_str()}")
    == ["Zoë z@x.test", "Lee l@x.test"]
}

test "there's exactly one lead" {
  expect crew_problem("Ann,a@x.test,operator") == "crew.csv: there must be one lead, not 0"
  expect crew_problem("Ann,a@x.test,lead\nBo,b@x.test,lead")
    == "crew.csv: there must be one lead, not 2"
}

test "an operator can't be counted twice" {
  expect crew_problem("Ann,a@x.test,operator\nANN,b@x.test,operator")
    == "crew.csv: ANN has the same name or email as another operator, on line 3"
  expect crew_problem("Ann,a@x.test,operator\nBo,A@X.test,operator")
    == "crew.csv: Bo has the same name or email as another operator, on line 3"
}

test "an address that can't be mailed is refused" {
  email = each("", "ann", "a@x.test b@x.test", "a@x.test>DATA")
  expect crew_problem("Ann,{email},lead")
    == "crew.csv: Ann's email isn't a valid address, on line 2"
}

test "an unknown role is refused" {
  expect crew_problem("Ann,a@x.test,boss")
    == "crew.csv: role: must be one of the allowed values (lead, operator), on line 2"
}
