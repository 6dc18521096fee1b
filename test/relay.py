#!/usr/bin/env python3
"""Runs the built program, $PROGRAM, against a small SMTP relay on the loopback address."""
import base64
import email
import email.policy
import html
import os
import socket
import ssl
import subprocess
import threading
from pathlib import Path

FILES = {
    "schedule.csv": "reagent,volume_per_channel_nl,channels\n<b>β-ME & 5 µM dye,50000,8\n",
    "deck.csv": "position,trough\n.1,Deep\n",  # A leading dot means something in SMTP.
    "troughs.csv": "trough,capacity_nl,dead_volume_nl\nDeep,1000000,30000\n",
    "roster.csv": "operator,email,start,end\n"
    "Zoë,zoe@lab.example,2000-01-01T00:00:00Z,9000-01-01T00:00:00Z\n",
}
COMMAND = "schedule.csv --deck deck.csv --troughs troughs.csv --roster roster.csv --overage-nl 500"


def make_certificate():
    """Writes relay.pem, which the program is told to trust, and returns the relay's side of TLS."""
    subprocess.run(
        "openssl req -x509 -newkey ec -pkeyopt ec_paramgen_curve:P-256 -nodes -days 2"
        " -keyout relay.key -out relay.pem -subj /CN=relay -addext subjectAltName=IP:127.0.0.1"
        " -addext basicConstraints=critical,CA:FALSE".split(),
        capture_output=True,
        check=True,
    )
    context = ssl.SSLContext(ssl.PROTOCOL_TLS_SERVER)
    context.load_cert_chain("relay.pem", "relay.key")
    return context


def converse(connection, replies, heard):
    """Takes one mail, and returns true if it stopped to start TLS.

    `replies` has the reply to each command that doesn't just get 250, and under ".", the reply to
    the mail itself. If that's None, it hangs up without confirming the mail.
    """
    with connection.makefile("rb") as lines:
        for line in lines:
            command = line.split()[0].decode()
            reply = replies.get(command, b"250 ok")
            if command == "QUIT":
                break
            if command == "STARTTLS":
                connection.sendall(b"220 go on\r\n")
                return True
            if command == "AUTH":
                is_encrypted = isinstance(connection, ssl.SSLSocket)
                heard["logins"].append((base64.b64decode(line.split()[2]), is_encrypted))
            if command == "RCPT":
                heard["recipients"].append(line.strip())
            if command == "DATA":
                connection.sendall(b"354 go on\r\n")
                for part in lines:
                    if part == b".\r\n":
                        break
                    heard["message"] += part.removeprefix(b".")
                reply = replies.get(".", b"250 queued")
            if reply is None:
                break
            connection.sendall(reply + b"\r\n")
    return False


def serve(listener, replies, heard):
    connection, _ = listener.accept()
    connection.settimeout(30)
    with connection:
        connection.sendall(b"220 ready\r\n")
        if converse(connection, replies, heard):
            with TLS.wrap_socket(connection, server_side=True) as encrypted:
                converse(encrypted, replies, heard)


def run(replies={}, flags=("--no-tls",), settings={}):
    heard = {"logins": [], "recipients": [], "message": b""}
    with socket.create_server(("127.0.0.1", 0)) as listener:
        listener.settimeout(30)
        relay = threading.Thread(target=serve, args=(listener, replies, heard))
        relay.start()
        result = subprocess.run(
            [os.environ["PROGRAM"], *COMMAND.split(), *flags],
            env={
                "SMTP": f"127.0.0.1:{listener.getsockname()[1]}",
                "MAIL_FROM": "bot@lab.example",
                "SSL_CERT_FILE": os.path.abspath("relay.pem"),
                **settings,
            },
            capture_output=True,
            encoding="utf-8",
            timeout=30,
        )
        relay.join()
    return result, heard


def expect_stop(result, code, message):
    assert (result.returncode, result.stderr) == (code, f"deck-sheet: {message}\n"), result


TLS = make_certificate()
for name, text in FILES.items():
    Path(name).write_text(text, encoding="utf-8")

result, heard = run()
expect_stop(result, 0, "mailed the sheet to Zoë <zoe@lab.example>")
assert " 434,000 " in result.stdout, result
assert heard["recipients"] == [b"RCPT TO:<zoe@lab.example>"], heard
message = email.message_from_bytes(heard["message"], policy=email.policy.default)
assert message["To"] == "Zoë <zoe@lab.example>", message["To"]
assert message.get_body(["plain"]).get_content().replace("\r\n", "\n") == result.stdout
page = message.get_body(["html"]).get_content().replace("\r\n", "\n").strip()
assert "&lt;b&gt;β-ME &amp; 5 µM dye" in page
assert html.unescape(page) == f"<pre>{result.stdout}</pre>", page

UNSENT = "the sheet wasn't mailed to zoe@lab.example: "

result, heard = run({"RCPT": b"550 no such user"})
expect_stop(result, 3, UNSENT + "the relay answered 550 no such user")
assert heard["message"] == b""

result, heard = run({".": b"451 try later"})
expect_stop(result, 3, UNSENT + "the relay answered 451 try later")

result, heard = run({".": None})
expect_stop(
    result,
    4,
    "the sheet may not have reached zoe@lab.example: "
    "the exchange with the relay broke off (stage: end_of_data)",
)

NOTHING = {"logins": [], "recipients": [], "message": b""}
NO_OFFER = UNSENT + "the relay doesn't offer TLS, or the password login that SMTP_LOGIN needs"

# This relay offers no STARTTLS, so it only gets mail with --no-tls.
result, heard = run(flags=())
expect_stop(result, 3, NO_OFFER)
assert heard == NOTHING

LOGIN = {"SMTP_LOGIN": "robot:s3cret@127.0.0.1"}
ENCRYPTED_LOGIN = (b"\0robot\0s3cret", True)
HOSTED = {"EHLO": b"250-relay\r\n250-STARTTLS\r\n250 AUTH PLAIN", "AUTH": b"235 welcome"}

# The login is sent if it's set, and only once the connection is encrypted.
for settings, logins in [(LOGIN, [ENCRYPTED_LOGIN]), ({}, [])]:
    result, heard = run(HOSTED, flags=(), settings=settings)
    expect_stop(result, 0, "mailed the sheet to Zoë <zoe@lab.example>")
    assert heard["logins"] == logins, heard
    assert heard["recipients"] == [b"RCPT TO:<zoe@lab.example>"], heard

# A relay may repeat the password as it refuses it, so that reply's text isn't shown.
result, heard = run({**HOSTED, "AUTH": b"535 s3cret is wrong"}, flags=(), settings=LOGIN)
expect_stop(result, 3, UNSENT + "the relay answered 535 to the login")
assert heard == {**NOTHING, "logins": [ENCRYPTED_LOGIN]}, heard

# With a login set, a relay gets nothing unless it offers both TLS and a way to log in.
for offer in [b"STARTTLS", b"AUTH PLAIN"]:
    result, heard = run({"EHLO": b"250-relay\r\n250 " + offer}, flags=(), settings=LOGIN)
    expect_stop(result, 3, NO_OFFER)
    assert heard == NOTHING, heard

Path("roster.csv").write_text(FILES["roster.csv"].replace("zoe@", "zoë@"), encoding="utf-8")
result, heard = run()
expect_stop(
    result,
    3,
    "the sheet wasn't mailed to zoë@lab.example: the relay doesn't take addresses that aren't ASCII",
)
