// Holds the relay's password. No other module can read it, and it has no way to be shown.
import net
import settings
import smtp

pub sealed Sealed

pub type Password = Sealed<Text>

pub fn of(secret: settings.Secret) -> Password { Sealed("{secret.expose()}") }

// Answers the client's `sign_in` step. The credentials go straight to the connection, so that the
// caller's buffer never holds them. The client refuses this step on a connection without TLS.
pub fn sign_in(
  edit client: smtp.Client,
  user: Str,
  password: Password,
  connection: net.Conn,
) -> smtp.Step {
  proved require client.is_consistent()
  claim before net.Conn.add(_, bytes) { bytes.is_empty() or (old client).can_sign_in() }
  claim client.is_consistent() and client.can_sign_in() == (old client).can_sign_in()

  var credentials = List<u8>()
  step = client.sign_in(user, reveal password, edit credentials)
  connection.add(credentials)
  step
}
