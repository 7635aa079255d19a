// Hands one mail at a time to an SMTP relay, and says what became of it.
import error
import net
import settings
import smtp
import tasks
import tls { Tls }
import uuid
import ./letter { Letter }
import ./password { Password }

// A relay that hangs mustn't keep the lead waiting while the first splices fall due.
const time_per_mail = 60s

pub type Encryption = starttls | implicit | off
pub data Login { user: Text, password: Password }

pub data Relay {
  peer: settings.Peer,
  encryption: Encryption,
  trust: tls.TrustStore?,  // With none, the system's roots are trusted.
  login: Login?,
}

// The reasons never quote the relay, which could echo the password.
pub type Delivery =
  | accepted
  | not_sent(Text)
  | unconfirmed(Text)     // The relay got the whole mail, and may or may not pass it on.
  | relay_unusable(Text)  // It wasn't sent, and another mail would do no better.

type Stopped { reason: Text }

pub fn Relay.send(self, sender: smtp.Address, take letter: Letter) -> Delivery {
  // The letter goes to its own recipient, and to nobody else.
  claim before smtp.Client.new(_, _, recipients, _) { recipients == [letter.to.address] }
  claim before smtp.Mail.write(mail, _, _, _) {
    mail.to == [letter.to] and mail.subject == letter.subject and mail.text == letter.body()
  }

  claim never uses password.sign_in except [Relay.converse]

  // It gets exactly one try, unless it can't be written as a mail.
  claim Relay.converse.calls.size <= 1
  claim Relay.converse called or smtp.Mail.write failed _
  claim before Relay.converse(_, _, sent) {
    any smtp.Mail.write(_, _, _, written) returned _ { written == sent }
  }

  // It only counts as accepted if the relay said so.
  claim if result is :accepted { Relay.converse returned _ }

  (to, subject) = (letter.to, letter.subject)
  mail = smtp.Mail {
    sender: smtp.Mailbox { name: "Splice mailer", address: sender },
    to: [to],
    subject,
    text: letter.body(),
  }

  var message = ""
  mail.write(Clock.now(), "{uuid.v4(Random.bytes(16))}", edit message) catch e {
    return :not_sent("{e}")
  }

  options = smtp.Options {
    start_tls: if @encryption is :starttls { :required } else { :never },
    implicit_tls: @encryption is :implicit,
    sign_in: if @login is none { :never } else { :password },
    size: message.size,
  }

  var client = smtp.Client.new("[127.0.0.1]", sender, [to.address], options)
    else panic("the host name is valid, and there's a recipient")
  tasks.limit_waits(time_per_mail, () => @converse(edit client, message)) catch failure {
    return match failure {
      Stopped(e) => failed_delivery(client, e.reason)
      error.Error(e) => failed_delivery(client, "{e}")
    }
  }

  :accepted
}

fn failed_delivery(client: smtp.Client, reason: Str) -> Delivery {
  is_refusal = client.code >= 400
  if client.stage() is :end_of_data and not is_refusal { return :unconfirmed(reason) }
  if client.has_sent_mail_command { :not_sent(reason) } else { :relay_unusable(reason) }
}

// Returns once the relay has accepted the message.
fn Relay.converse(self, edit client: smtp.Client, message: Str) {
  proved require client.is_consistent()
  proved require if client.can_sign_in() { @encryption is :implicit }

  // The client only gives out the password once the relay's certificate has been accepted.
  claim before password.sign_in(asking, _, _, _) {
    not asking.can_sign_in() or Tls.connect returned :secured
  }

  claim before Tls.connect(_, host, _, _, _) { host == @peer.host }
  claim net.connect.calls.size <= 1
  claim if succeeds { smtp.Client.read returned :sent }
  claim before smtp.Client.write_data(_, data, _) { data == message.bytes }

  connection = net.connect(@peer.host, @peer.port)
  if @encryption is :implicit { @secure(connection) }

  var step: smtp.Step = :need_input, out = List<u8>()
  loop {
    // The client only believes that TLS is up once it really is.
    invariant not client.can_sign_in() or Tls.connect returned :secured
    invariant step is not :sent or smtp.Client.read returned :sent
    invariant if step is :start_tls { client.is_waiting_for_tls_handshake() }
    invariant if step is :send_body { client.is_in_body() }
    invariant if step is :sign_in { not client.is_finished() }

    step = match step {
      :need_input => {
        connection.add(out)
        out.clear()
        bytes = connection.next() else fail Stopped { reason: "the relay hung up" }
        client.read(bytes, edit out)
      }
      :start_tls => {
        @secure(connection)
        client.confirm_tls(edit out)
      }
      :sign_in => {
        login = @login else panic("the client only signs in if there's a login")
        password.sign_in(edit client, login.user, login.password, connection)
      }
      :send_body => {
        if not client.write_data(message, edit out) { panic("the client asked for the body") }
        client.end_data(edit out)
      }
      :sent => {
        // This is only the QUIT. The mail is accepted whether or not that arrives.
        connection.add(out) catch _ {}
        return
      }
      :partly_sent => panic("a mail has just one recipient")
      :failed(failure) => fail Stopped { reason: describe(failure, client) }
    }
  }
}

fn Relay.secure(self, connection: net.Conn) {
  outcome = Tls.connect(connection, @peer.host, [], @trust, none)
  if outcome is not :secured {
    fail Stopped { reason: "TLS failed: {tls.describe_connect(outcome)}" }
  }
}

fn describe(failure: smtp.Failure, client: smtp.Client) -> Text {
  match failure {
    :refused => "the relay answered {subject_of(client.stage())} with code {client.code}"
    :malformed => "the relay's answer isn't SMTP"
    :no_tls => "the relay doesn't offer STARTTLS"
    :no_auth_method => "the relay doesn't take a password"
    :no_eight_bit | :no_utf8 => panic("mail is written in ASCII")
    :wrong_state => panic("the client's steps were followed")
  }
}

table subject_of(stage: smtp.Stage) -> Str {
  :greeting or :hello or :reset or :closed => "the connection"
  :start_tls                               => "STARTTLS"
  :sign_in                                 => "the login"
  :sender                                  => "the sender's address"
  :recipients                              => "the recipient's address"
  :data or :body or :end_of_data           => "the message"
}
