#!/usr/bin/env python3
"""Runs the built program against a relay on this machine, with real TLS and a real login."""
import base64
import email
import email.policy
import os
import socket
import ssl
import subprocess
import threading
from datetime import datetime, timedelta, timezone
from pathlib import Path

PASSWORD = "corréct horse"
EVERYONE = ["lee@x.test", "zoe@x.test"]


def openssl(arguments):
    subprocess.run(["openssl", *arguments.split()], check=True, capture_output=True)


new_key = "req -x509 -newkey rsa:2048 -nodes -days 2"
openssl(f"{new_key} -subj /CN=ca -keyout ca.key -out ca.pem")
openssl(
    f"{new_key} -subj /CN=relay -keyout relay.key -out relay.pem -CA ca.pem -CAkey ca.key"
    " -addext subjectAltName=IP:127.0.0.1 -addext basicConstraints=CA:FALSE"
)
context = ssl.SSLContext(ssl.PROTOCOL_TLS_SERVER)
context.load_cert_chain("relay.pem", "relay.key")


class Relay:
    """Keeps the passwords and the mail that it's given. It echoes a wrong password."""

    def __init__(self, tls):
        self.tls, self.passwords, self.mail = tls, [], {}
        self.listener = socket.create_server(("127.0.0.1", 0))
        threading.Thread(target=self.serve, daemon=True).start()

    def serve(self):
        while True:
            try:
                self.converse(self.listener.accept()[0])
            except OSError:
                pass  # The client gave up, as it should on a certificate that it doesn't trust.

    def converse(self, connection):
        if self.tls == "implicit":
            connection = context.wrap_socket(connection, server_side=True)
        lines = connection.makefile("rb")
        connection.sendall(b"220 relay\r\n")
        while line := lines.readline().decode().strip():
            reply = "250 ok"
            if line.startswith("EHLO"):
                reply = "250-relay\r\n250-STARTTLS\r\n250 AUTH PLAIN"
            elif line == "STARTTLS":
                connection.sendall(b"220 go on\r\n")
                connection = context.wrap_socket(connection, server_side=True)
                lines = connection.makefile("rb")
                continue
            elif line.startswith("AUTH PLAIN"):
                password = base64.b64decode(line.split()[2]).decode().split("\0")[2]
                self.passwords.append(password)
                reply = "235 ok" if password == PASSWORD else f"535 not {password}"
            elif line.startswith("RCPT"):
                recipient = line[len("RCPT TO:<") : -1]
            elif line == "DATA":
                connection.sendall(b"354 go on\r\n")
                text = b"".join(iter(lines.readline, b".\r\n")).replace(b"\r\n", b"\n")
                self.mail[recipient] = email.message_from_bytes(text, policy=email.policy.default)
            connection.sendall(f"{reply}\r\n".encode())


def run(tls, options, password=PASSWORD):
    relay, now = Relay(tls), datetime.now(timezone.utc)
    arguments = (
        f"line --boards-per-hour 60 --counted-at {now.isoformat()}"
        f" --shift-end {(now + timedelta(hours=8)).isoformat()}"
        f" --relay 127.0.0.1:{relay.listener.getsockname()[1]} --tls {tls} {options}"
    )
    result = subprocess.run(
        [os.environ["PROGRAM"], *arguments.split()],
        env={**os.environ, "RELAY_PASSWORD": password},
        capture_output=True,
        encoding="utf-8",
        timeout=60,
    )
    assert password not in result.stdout + result.stderr
    return result, relay


Path("line").mkdir()
for name, text in {
    "slots": "slot,part,remaining\nA1,4.7µF,120\nA2,R1,0\n",
    "job": "slot,picks_per_board\nA1,1\nA2,1\n",
    "rejects": "part,reject_percent\n4.7µF,0\nR1,0\n",
    "crew": "name,email,role\nLee,lee@x.test,lead\nZoë,zoe@x.test,operator\n",
}.items():
    Path(f"line/{name}.csv").write_text(text, encoding="utf-8")

login = "--relay-user line3 --relay-ca ca.pem"
for tls, options in [("starttls", login), ("implicit", login), ("off", "")]:
    result, relay = run(tls, options)
    assert result.returncode == 1, result
    assert relay.passwords == ([PASSWORD] * 2 if options else [])
    assert list(relay.mail) == EVERYONE
    to_lead, to_operator = (relay.mail[address] for address in EVERYONE)
    assert to_lead["subject"].startswith("1 reel UNCOVERED")
    assert to_lead.get_content() == result.stdout
    assert "4.7µF" in to_operator.get_content() and "A2" not in to_operator.get_content()

# A wrong password is only tried once.
result, relay = run("starttls", login, password="battery staple")
assert result.returncode == 3 and "the login with code 535" in result.stderr, result
assert relay.passwords == ["battery staple"] and not relay.mail

# A relay that isn't trusted never sees the password.
for tls in ["starttls", "implicit"]:
    result, relay = run(tls, "--relay-user line3")
    assert result.returncode == 3 and "TLS failed" in result.stderr, result
    assert not relay.passwords and not relay.mail
