import smtp
import ./reel { reel_until }
import ./shift { Shift }

const six_oclock = 1_799_301_600  // On 7 January 2027, in UTC.

fn person(name: Str) -> smtp.Mailbox {
  address = smtp.Address.parse("{name}@x.test") else panic("that's an address")
  smtp.Mailbox { name, address }
}

// Each reel runs out this many minutes after six, and its slot is named after its position.
fn report_of(minutes: [Int?], names: [Text]) -> Report {
  var reels = List<Reel>()
  for index, lasts in minutes {
    runout = lasts.map(n => Time(six_oclock + n * 60))
    reels.push(reel_until(runout, "s{index}", "p{index}"))
  }

  shift = Shift {
    start: six_oclock,
    end: six_oclock + 8 * 3600,
    operators: names.size,
    splice_time: 180,
    margin: 300,
    handover: 1800,
  }

  crew = Crew { lead: person("Lee"), operators: names.map(name => person(name)) }
  Report { plan: Plan(reels, shift), crew, zone: Zone.new_utc() }
}

fn busy_report() -> Report { report_of([none, 90, 1500, 5, 4, 5, 3, -10], ["Ann", "Bo"]) }

test "the lead gets the whole plan, with the uncovered reels first" {
  letter = busy_report().for_lead()
  expect letter.to.address.as_str() == "Lee@x.test"
  expect letter.subject == "3 reels UNCOVERED: splice plan from Thu 7 Jan 2027 06:00:00 UTC"
  expect letter.body() == """
    Splice plan for Thu 7 Jan 2027 06:00:00 UTC to 14:00:00
    Only the first runout of each slot is planned.

    UNCOVERED: 3
    Slot  Part  Runs out  Why
    s7    p7    05:50:00  already out
    s6    p6    06:03:00  too soon to splice
    s5    p5    06:05:00  no operator is free in time

    SPLICES: 3
    From      To        Slot  Part  Runs out  Operator
    06:00:00  06:03:00  s4    p4    06:04:00  Ann
    06:00:00  06:03:00  s3    p3    06:05:00  Bo
    07:22:00  07:25:00  s1    p1    07:30:00  Ann

    NO SPLICE THIS SHIFT: 2
    Slot  Part  Runs out
    s2    p2    8 Jan 07:00:00
    s0    p0    not on this job

    """
}

test "an operator gets only their own splices" {
  letter = busy_report().for_operator(0)
  expect letter.to.address.as_str() == "Ann@x.test"
  expect letter.subject == "2 splices for you from Thu 7 Jan 2027 06:00:00 UTC"
  expect letter.body() == """
    Ann's splices for Thu 7 Jan 2027 06:00:00 UTC to 14:00:00
    This replaces any earlier list for that time.

    SPLICES: 2
    From      To        Slot  Part  Runs out
    06:00:00  06:03:00  s4    p4    06:04:00
    07:22:00  07:25:00  s1    p1    07:30:00

    """
}

test "a quiet shift says so" {
  report = report_of([90], ["Ann", "Bo"])
  expect report.for_lead().subject.starts_with("All covered: ")
  expect report.for_lead().body().contains("UNCOVERED: none\n")
  expect report.for_operator(1).body().ends_with("SPLICES: none\n")
}

type Minutes = Int where -5 <= it <= 20
type CrewSize = Int where 0 <= it <= 3

fn rows_for(slot: Str, body: Str) -> List<Text> {
  body.lines().filter(line => line.words().has(slot)).map(line => line.words().list().join(" "))
}

test "the lead sees each slot once, and an operator sees just the rows that the lead has for them" (
  minutes: List<Minutes?>,
  crew_size: CrewSize,
) {
  names = List.filled_by(crew_size, index => "operator{index}")
  report = report_of(minutes.map(lasts => lasts.map(n => Int(n))), names)
  lead = report.for_lead().body()
  letters = List.filled_by(crew_size, operator => report.for_operator(operator).body())
  for index in 0..minutes.size {
    [lead_row] = rows_for("s{index}", lead) else panic("the slot isn't there exactly once")
    for operator, letter in letters {
      expected: List<Text> = if lead_row.strip_suffix(" {names[operator]}") is some(row) {
        [row]
      } else {
        []
      }

      expect rows_for("s{index}", letter) == expected
    }
  }
}
