// Reads the lead's export, plans the splices, prints the plan and mails it.
import cli
import io
import smtp
import system
import zone
import ./exports { BadExport, Crew }
import ./letter { Letter }
import ./options { BadOption, Options }
import ./planner { Plan }
import ./relay { Delivery, Relay }
import ./report { Report }
import ./runouts

table Exit       | code: u8 {
  all_covered    | 0
  some_uncovered | 1
  bad_input      | 2
  not_delivered  | 3
}

// The claims of these functions cover all that the program sends.
claim never uses network except [Relay.send]
claim never uses Relay.send except [mail_plan]
claim never uses mail_plan except [run]

fn say(message: Str) { io.print_error("splice-mailer: {message}") }

fn make_report(given: Options, crew: Crew) -> Report {
  claim if succeeds { result.crew == crew }

  // The plan is for the shift that was asked for, and has each of the export's reels once. With
  // spares, it has those that follow them too.
  claim if succeeds {
    any Options.timing(asked, _, _, local) returned (counted_at, shift) {
      identical(asked, given)
        and identical(result.zone, local)
        and result.plan.shift == shift
        and result.plan.uses_spares == (given.spares is not none)
        and any exports.read_export(_, _, _) returned export {
          reels = export.reels(counted_at, given.boards_per_hour)
          if given.spares is none {
            is_permutation(result.plan.entries.map(entry => entry.reel), reels)
          } else {
            runouts.follows_each_slot(result.plan.entries, reels, counted_at, given.boards_per_hour)
              and any exports.read_spares(_, _) returned spares {
                runouts.uses_stock_once(result.plan.entries, spares)
                  and runouts.strands_no_slot(
                    result.plan.entries, spares, counted_at, given.boards_per_hour, shift,
                  )
              }
          }
        }
    }
  }

  folder = given.folder.path()
  local = zone.local(system.time_zone())
  (counted_at, shift) = given.timing(crew.operators.size, Clock.now(), local)
  export = exports.read_export(
    io.read_text("{folder}/slots.csv"),
    io.read_text("{folder}/job.csv"),
    io.read_text("{folder}/rejects.csv"),
  )

  reels = export.reels(counted_at, given.boards_per_hour)
  plan = if given.spares is some(file) {
    spares = exports.read_spares(file.text(), io.read_text(file.path()))
    Plan.with_spares(reels, spares, counted_at, given.boards_per_hour, shift)
  } else {
    Plan(reels, shift)
  }

  Report { plan, crew, zone: local }
}

// Returns false if the plan couldn't be printed, which is no reason to hold back the mail.
fn print_plan(report: Report) -> Bool {
  claim result == io.write_stdout returned _
  claim if result { io.printed() == report.for_lead().body().bytes }

  io.write_stdout(report.for_lead().body()) catch e {
    say("the plan wasn't printed: {e}")
    return false
  }

  true
}

// The lead comes first, and then the operators.
spec fn person_at(turn: Int, crew: Crew) -> smtp.Mailbox? {
  if turn == 0 { crew.lead } else { crew.operators.get(turn - 1) }
}

// Says what became of each mail, and returns true if the relay accepted them all.
fn mail_plan(report: Report, through: Relay, sender: smtp.Address) -> Bool {
  // Each person is sent their own letter, once, unless the relay has turned out to be unusable.
  claim before Relay.send(_, _, letter) {
    turn = Relay.send.calls.size
    if turn == 0 { report.is_whole_plan(letter) } else { report.is_list_for(turn - 1, letter) }
  }

  claim Relay.send.calls.size == 1 + report.crew.operators.size
    or Relay.send returned :relay_unusable(_)
  claim before Relay.send(_, _, _) { Relay.send never returned :relay_unusable(_) }

  // The lead is told of each person's mail, and only hears that it went if the relay accepted it.
  claim tell.calls.size == 1 + report.crew.operators.size
  claim before tell(to, delivery) {
    person_at(tell.calls.size, report.crew) == to
      and if Relay.send.calls.size > tell.calls.size {
        last Relay.send returned answer and answer == delivery
      } else {
        delivery is :not_sent(_)
      }
  }

  claim result == every Relay.send(_, _, _) returned delivery { delivery is :accepted }

  var letters: List<Letter> = [report.for_lead()]
  for operator in 0..report.crew.operators.size {
    invariant letters.size == 1 + operator and report.is_whole_plan(letters[0])
    invariant every at in 1..letters.size { report.is_list_for(at - 1, letters[at]) }

    letters.push(report.for_operator(operator))
  }

  var all_accepted = true, is_relay_usable = true
  for turn, letter in take letters {
    invariant tell.calls.size == turn
    invariant Relay.send.calls.size <= turn
    invariant if is_relay_usable { Relay.send.calls.size == turn }
    invariant is_relay_usable == Relay.send never returned :relay_unusable(_)

    prove if turn == 0 {
      report.is_whole_plan(letter)
    } else {
      report.is_list_for(turn - 1, letter)
    }

    to = letter.to

    // Trying a wrong password once for each person could lock the account.
    delivery: Delivery = if is_relay_usable {
      through.send(sender, letter)
    } else {
      :not_sent("the relay couldn't be used")
    }

    tell(to, delivery)
    if delivery is not :accepted { all_accepted = false }
    if delivery is :relay_unusable(_) { is_relay_usable = false }
  }

  all_accepted
}

fn tell(to: smtp.Mailbox, delivery: Delivery) {
  say("{to.name} <{to.address.as_str()}>: {describe(delivery)}")
}

fn describe(delivery: Delivery) -> Text {
  claim result.starts_with("mailed") == (delivery is :accepted)

  match delivery {
    :accepted => "mailed"
    :not_sent(reason) | :relay_unusable(reason) => "NOT MAILED: {reason}"
    :unconfirmed(reason) => "MAY NOT HAVE BEEN MAILED: {reason}"
  }
}

fn run(given: Options) -> Exit {
  claim if given.dry_run { Relay.send never called }

  // All of the input is checked before anything is mailed.
  claim if fails { Relay.send never called }

  // There's one plan, for the crew that was read, and it's both printed and mailed.
  claim make_report.calls.size <= 1 and mail_plan.calls.size <= 1
  claim before make_report(asked, crew) {
    identical(asked, given) and last exports.read_crew returned listed and listed == crew
  }

  claim before print_plan(printed) { last make_report returned made and identical(made, printed) }
  claim before mail_plan(mailed, _, _) {
    last make_report returned made and identical(made, mailed)
  }

  // The exit code hides neither a lost mail nor an uncovered reel.
  claim if succeeds {
    is_delivered = print_plan returned true and (given.dry_run or mail_plan returned true)
    any make_report(_, _) returned made {
      is_covered = made.plan.entries.all(entry => entry.outcome is not :uncovered(_))
      result.code == if not is_delivered { 3 } else if is_covered { 0 } else { 1 }
    }
  }

  crew = exports.read_crew(io.read_text("{given.folder.path()}/crew.csv"))
  report = make_report(given, crew)
  sender = given.sender_address(crew.lead)
  through: Relay? = if given.dry_run { none } else { given.load_relay() }

  var is_delivered = print_plan(report)
  if through is some(chosen) and not mail_plan(report, chosen, sender) { is_delivered = false }

  if not is_delivered { return :not_delivered }
  if report.plan.is_all_covered() { :all_covered } else { :some_uncovered }
}

fn main() -> u8 {
  given = cli.read<Options>("splice-mailer", reject_repeats: true) catch e { return cli.report(e) }
  exit = run(given) catch failure {
    say(match failure {
      BadExport(e) => e.message
      BadOption(e) => e.message
      io.Error(e) => "{e}"
      zone.UnknownZone(e) => "{e}"
    })

    Exit.bad_input
  }

  exit.code
}
