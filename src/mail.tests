// Mailing the plan, through the whole program.
import server/scenarios {
  Behavior, CommandResult, checkpoint, mail_relay_address, run_command, set_certificate_problem,
  set_peer, set_peer_behavior, start_command,
}
import ./main { everyone, refused, send, timing, whole_plan, with_export }

test "the lead is mailed the plan, and each operator their own list" with scenarios {
  with_export(() => {
    since = checkpoint()
    expect send() == CommandResult {
      stdout: whole_plan,
      stderr: """
        splice-mailer: Lee <lee@x.test>: mailed
        splice-mailer: Ann <ann@x.test>: mailed
        splice-mailer: Bo <bo@x.test>: mailed

        """,
    }

    expect since.outgoing_calls("MAIL").size == 3
    [to_lead] = since.outgoing_calls("MAIL lee@x.test") else panic("the lead gets one mail")
    expect to_lead.header("subject") == "All covered: splice plan from Thu 7 Jan 2027 06:00:00 UTC"
    expect to_lead.body.lines() == whole_plan.lines()
    expect to_lead.header("from").contains("<lee@x.test>")
    expect since.places_reached("06:32:00  06:35:00  A2")
      == [:log, :mail("lee@x.test"), :mail("ann@x.test")]
    expect since.places_reached("07:20:00  07:23:00  A1")
      == [:log, :mail("lee@x.test"), :mail("bo@x.test")]
  })
}

test "the sender can be chosen" with scenarios {
  with_export(() => {
    since = checkpoint()
    expect send("--from line3@x.test").exit_code == 0
    expect since.outgoing_calls("MAIL")
        .count(mail => mail.header("from").contains("<line3@x.test>"))
      == 3
  })
}

test "nothing is mailed in a dry run, or if an option is wrong" with scenarios {
  with_export(() => {
    since = checkpoint()
    expect send("--dry-run") == CommandResult { stdout: whole_plan }
    expect run_command("line {timing}") == refused("give a --relay, or --dry-run to mail nothing")
    expect send("--start 2027-01-07T05:55")
      == refused("--start has passed, so the plan can only be a --dry-run")
    expect send("--from lee") == refused("--from isn't a valid address")
    expect send("--relay-user me") == refused("--relay-user needs a password in RELAY_PASSWORD")
    expect send("--relay-user me --tls off")
      == refused("--relay-user can't go with --tls off, which would expose the password")
    expect since.outgoing_calls("MAIL").is_empty()
  })
}

test "a relay that can't be trusted is only tried once, and everyone is named" with scenarios {
  with_export(() => {
    set_certificate_problem("smtp", :wrong_host)
    expect send() == CommandResult {
      exit_code: 3,
      stdout: whole_plan,
      stderr: """
        splice-mailer: Lee <lee@x.test>: NOT MAILED: TLS failed: the peer's certificate doesn't have this host among its alternative names
        splice-mailer: Ann <ann@x.test>: NOT MAILED: the relay couldn't be used
        splice-mailer: Bo <bo@x.test>: NOT MAILED: the relay couldn't be used

        """,
    }
  })
}

test "one refused address doesn't hold back the others" with scenarios {
  with_export(() => {
    set_peer_behavior("smtp", Behavior { response: :status(550), path: "ann@x.test" })
    expect send() == CommandResult {
      exit_code: 3,
      stdout: whole_plan,
      stderr: """
        splice-mailer: Lee <lee@x.test>: mailed
        splice-mailer: Ann <ann@x.test>: NOT MAILED: the relay answered the recipient's address with code 550
        splice-mailer: Bo <bo@x.test>: mailed

        """,
    }
  })
}

test "the plan is mailed even if it can't be printed" with scenarios {
  with_export(() => {
    since = checkpoint()
    process = start_command("line {timing} --relay {mail_relay_address("smtp")}")
    process.close_output()
    expect process.wait_for_exit(1m) == 3
    expect since.outgoing_calls("MAIL").size == 3
  })
}

test "if the relay fails, the lead is told of each person's mail" with scenarios {
  with_export(() => {
    set_peer("smtp", each(:down, :drop, :stall, :status(451)))
    result = send()
    expect result.exit_code == 3 and result.stdout == whole_plan
    for address in everyone {
      expect result.stderr.count("<{address}>: NOT MAILED: ")
          + result.stderr.count("<{address}>: MAY NOT HAVE BEEN MAILED: ")
        == 1
    }
  })
}

// The faults can lose a line of standard error too, so a mail may go without a word.
test "whatever fails, nobody gets two copies, and no lost mail is called a success" with scenarios {
  with_export(() => {
    since = checkpoint()
    result = simulate(() => send())
    for address in everyone {
      copies = since.outgoing_calls("MAIL {address}").size
      expect copies <= 1
      if result.exit_code == 0 or result.stderr.contains("<{address}>: mailed") {
        expect copies == 1
      }

      if result.exit_code == 2 { expect copies == 0 }
    }
  })
}
