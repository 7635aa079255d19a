// Reads the lead's export, plans the splices, prints the plan and mails it.
import cli
import io
import smtp
import system
import zone
import ./exports { BadExport, Crew }
import ./letter { Letter }
import ./options { BadOption, Options }
import ./planner { Plan }
import ./relay { Delivery, Relay }
import ./report { Report }

table Exit       | code: u8 {
  all_covered    | 0
  some_uncovered | 1
  bad_input      | 2
  not_delivered  | 3
}

fn say(message: Str) { io.print_error("splice-mailer: {message}") }

fn make_report(given: Options, crew: Crew) -> Report {
  folder = given.folder.path()
  local = zone.local(system.time_zone())
  (counted_at, shift) = given.timing(crew.operators.size, Clock.now(), local)
  export = exports.read_export(
    io.read_text("{folder}/slots.csv"),
    io.read_text("{folder}/job.csv"),
    io.read_text("{folder}/rejects.csv"),
  )

  Report { plan: Plan(export.reels(counted_at, given.boards_per_hour), shift), crew, zone: local }
}

// Returns false if the plan couldn't be printed, which is no reason to hold back the mail.
fn print_plan(report: Report) -> Bool {
  io.write_stdout(report.for_lead().body()) catch e {
    say("the plan wasn't printed: {e}")
    return false
  }

  true
}

// Says what became of each mail, and returns true if the relay accepted them all.
fn mail_plan(report: Report, through: Relay, sender: smtp.Address) -> Bool {
  var letters: List<Letter> = [report.for_lead()]
  for operator in 0..report.crew.operators.size { letters.push(report.for_operator(operator)) }

  var all_accepted = true, is_relay_usable = true
  for letter in take letters {
    (to, subject) = (letter.to, letter.subject)

    // Trying a wrong password once for each person could lock the account.
    delivery: Delivery = if is_relay_usable {
      through.send(sender, to, subject, letter.body())
    } else {
      :not_sent("the relay couldn't be used")
    }

    say("{to.name} <{to.address.as_str()}>: {describe(delivery)}")
    if delivery is not :accepted { all_accepted = false }
    if delivery is :relay_unusable(_) { is_relay_usable = false }
  }

  all_accepted
}

fn describe(delivery: Delivery) -> Text {
  match delivery {
    :accepted => "mailed"
    :not_sent(reason) | :relay_unusable(reason) => "NOT MAILED: {reason}"
    :unconfirmed(reason) => "MAY NOT HAVE BEEN MAILED: {reason}"
  }
}

fn run(given: Options) -> Exit {
  claim if given.dry_run { Relay.send never called }

  // All of the input is checked before anything is mailed.
  claim if fails { Relay.send never called }

  crew = exports.read_crew(io.read_text("{given.folder.path()}/crew.csv"))
  report = make_report(given, crew)
  sender = given.sender_address(crew.lead)
  through: Relay? = if given.dry_run { none } else { given.load_relay() }

  var is_delivered = print_plan(report)
  if through is some(chosen) and not mail_plan(report, chosen, sender) { is_delivered = false }

  if not is_delivered { return :not_delivered }
  if report.plan.reels_with(:uncovered).is_empty() { :all_covered } else { :some_uncovered }
}

fn main() -> u8 {
  given = cli.read<Options>("splice-mailer", reject_repeats: true) catch e { return cli.report(e) }
  exit = run(given) catch failure {
    say(match failure {
      BadExport(e) => e.message
      BadOption(e) => e.message
      io.Error(e) => "{e}"
      zone.UnknownZone(e) => "{e}"
    })

    Exit.bad_input
  }

  exit.code
}
