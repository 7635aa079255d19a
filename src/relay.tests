import codec
import fake_net

data Session { delivery: Delivery, heard: Text }

// Plays a relay that sends these replies, each after the client's next write, and then hangs up.
// The words "TLS" and "STALL" start a handshake and stop responding. Returns what it heard.
fn play(listener: net.Conn, script: [Str]) -> Text {
  :ok(connection) = listener.next_client() else panic("the client connects")
  var heard = ""
  for index, reply in script {
    match reply {
      "TLS" => {
        :ok(identity) =
          Tls.load_identity("chain.pem", "key.pem") else panic("a fake loads anything")
        _ = Tls.accept(connection, identity, [], none)
      }
      "STALL" => { _ = tasks.sleep(1h) }
      else => connection.add("{reply}\r\n")
    }

    if reply == "STALL" or script.get(index + 1) == "TLS" or (reply == "TLS" and index == 0) {
      continue
    }

    bytes = (connection.next() catch _ { none }) else break
    heard.add(bytes.utf8_lossy())
  }

  heard
}

fn send_to(script: [Str], encryption: Encryption = :off, signs_in: Bool = false) -> Session {
  listener = net.listen("127.0.0.1", 2525)
  login = Login { user: "line3", password: password.of(settings.Secret.of("hunter2")) }
  relay = Relay {
    peer: settings.parse_peer("127.0.0.1:2525") else panic("that's a peer"),
    encryption,
    trust: none,
    login: if signs_in { login } else { none },
  }

  address = smtp.Address.parse("ann@x.test") else panic("that's an address")
  to = smtp.Mailbox { name: "Ann", address }
  letter = Letter { to, subject: "Splices", opening: "None today.", sections: [] }
  (delivery, heard) = tasks.all(() => relay.send(address, letter), () => play(listener, script))

  Session { delivery, heard }
}

const up_to_message: List<Str> = ["220 hi", "250 hi", "250 sender", "250 recipient", "354 go on"]

const up_to_login: List<Str> = [
  "220 hi",
  "250-hi\r\n250 STARTTLS",
  "220 go on",
  "TLS",
  "250-hi\r\n250 AUTH PLAIN",
]

test "a mail is handed over" with fake_net {
  session = send_to(up_to_message + ["250 queued"])
  expect session.delivery == :accepted
  expect session.heard.contains("RCPT TO:<ann@x.test>\r\n")
  expect session.heard.contains("Subject: Splices\r\n") and session.heard.contains("None today.")
  expect session.heard.ends_with("\r\n.\r\nQUIT\r\n")
}

test "a refusal says what was refused" with fake_net {
  expect send_to(["554 busy"]).delivery
    == :relay_unusable("the relay answered the connection with code 554")
  expect send_to(["220 hi", "250 hi", "550 not you"]).delivery
    == :not_sent("the relay answered the sender's address with code 550")
  expect send_to(["220 hi", "250 hi", "250 sender", "550 who?"]).delivery
    == :not_sent("the relay answered the recipient's address with code 550")
  expect send_to(up_to_message + ["451 later"]).delivery
    == :not_sent("the relay answered the message with code 451")
}

test "a mail that got no clear answer may have been sent" with fake_net {
  expect send_to(up_to_message).delivery == :unconfirmed("the relay hung up")
  expect send_to(up_to_message + [each("STALL", "what?", "354 go on")]).delivery is :unconfirmed(_)
}

test "a relay that never speaks is given up on" with fake_net {
  expect send_to(["STALL"]).delivery is :relay_unusable(_)
}

test "the password is sent once TLS is up" with fake_net {
  session = send_to(
    up_to_login + ["235 welcome"] + up_to_message[2..] + ["250 queued"],
    :starttls,
    signs_in: true,
  )
  expect session.delivery == :accepted
  expect session.heard.contains("AUTH PLAIN {codec.base64("\0line3\0hunter2")}\r\n")
}

test "the password isn't sent without TLS" with fake_net {
  session = send_to(["220 hi", "250-hi\r\n250 AUTH PLAIN"], each(:starttls, :off), signs_in: true)
  expect session.delivery == :relay_unusable("the relay doesn't offer STARTTLS")
  expect not session.heard.contains("AUTH")
}

test "the password isn't sent if the relay backs out of STARTTLS" with fake_net {
  offer: List<Str> = ["220 hi", "250-hi\r\n250-STARTTLS\r\n250 AUTH PLAIN"]
  session = send_to(offer + ["454 not now", "235 welcome"], :starttls, signs_in: true)
  expect session.delivery == :relay_unusable("the relay answered STARTTLS with code 454")
  expect not session.heard.contains("AUTH")
}

test "a mail isn't sent without the login that was asked for" with fake_net {
  session = send_to(up_to_login[..4] + ["250 hi", "250 sender"], :starttls, signs_in: true)
  expect session.delivery == :relay_unusable("the relay doesn't take a password")
  expect not session.heard.contains("MAIL")
}

test "no reply after the login is quoted, whatever it answers" with fake_net {
  later: List<Str> = ["235 welcome"] + up_to_message[2..]
  echo = each("550 hunter2", "451-hunter2\r\n451 hunter2", "hunter2", "334 hunter2")
  session = send_to(up_to_login + later[..each(0..5)] + [echo], :starttls, signs_in: true)
  expect session.delivery is not :accepted
  expect not "{session.delivery}".contains("hunter2")
}

test "a relay that echoes the password isn't quoted" with fake_net {
  expect send_to(up_to_login + ["535 hunter2 is wrong"], :starttls, signs_in: true).delivery
    == :relay_unusable("the relay answered the login with code 535")
}
