#!/usr/bin/env python3
"""Runs the built program, $PROGRAM, against a small SMTP relay on the loopback address."""
import email
import email.policy
import html
import os
import socket
import subprocess
import threading
from pathlib import Path

FILES = {
    "schedule.csv": "reagent,volume_per_channel_nl,channels\n<b>β-ME & 5 µM dye,50000,8\n",
    "deck.csv": "position,trough\n.1,Deep\n",  # A leading dot means something in SMTP.
    "troughs.csv": "trough,capacity_nl,dead_volume_nl\nDeep,1000000,30000\n",
    "roster.csv": "operator,email,start,end\n"
    "Zoë,zoe@lab.example,2000-01-01T00:00:00Z,9000-01-01T00:00:00Z\n",
}
COMMAND = "schedule.csv --deck deck.csv --troughs troughs.csv --roster roster.csv --overage-nl 500"


def serve(listener, recipient_reply, final_reply, heard):
    """Takes one mail. If final_reply is None, it hangs up without confirming it."""
    connection, _ = listener.accept()
    connection.settimeout(30)
    with connection, connection.makefile("rb") as lines:
        connection.sendall(b"220 ready\r\n")
        for line in lines:
            reply = b"250 ok"
            if line.startswith(b"QUIT"):
                return
            if line.startswith(b"RCPT"):
                heard["recipients"].append(line.strip())
                reply = recipient_reply
            if line.startswith(b"DATA"):
                connection.sendall(b"354 go on\r\n")
                for part in lines:
                    if part == b".\r\n":
                        break
                    heard["message"] += part.removeprefix(b".")
                reply = final_reply
            if reply is None:
                return
            connection.sendall(reply + b"\r\n")


def run(flags=("--no-tls",), recipient_reply=b"250 ok", final_reply=b"250 queued"):
    heard = {"recipients": [], "message": b""}
    with socket.create_server(("127.0.0.1", 0)) as listener:
        listener.settimeout(30)
        relay = threading.Thread(target=serve, args=(listener, recipient_reply, final_reply, heard))
        relay.start()
        result = subprocess.run(
            [os.environ["PROGRAM"], *COMMAND.split(), *flags],
            env={"SMTP": f"127.0.0.1:{listener.getsockname()[1]}", "MAIL_FROM": "bot@lab.example"},
            capture_output=True,
            encoding="utf-8",
            timeout=30,
        )
        relay.join()
    return result, heard


def expect_stop(result, code, message):
    assert (result.returncode, result.stderr) == (code, f"deck-sheet: {message}\n"), result


for name, text in FILES.items():
    Path(name).write_text(text, encoding="utf-8")

result, heard = run()
expect_stop(result, 0, "mailed the sheet to Zoë <zoe@lab.example>")
assert " 434,000 " in result.stdout, result
assert heard["recipients"] == [b"RCPT TO:<zoe@lab.example>"], heard
message = email.message_from_bytes(heard["message"], policy=email.policy.default)
assert message["To"] == "Zoë <zoe@lab.example>", message["To"]
assert message.get_body(["plain"]).get_content().replace("\r\n", "\n") == result.stdout
page = message.get_body(["html"]).get_content().replace("\r\n", "\n").strip()
assert "&lt;b&gt;β-ME &amp; 5 µM dye" in page
assert html.unescape(page) == f"<pre>{result.stdout}</pre>", page

UNSENT = "the sheet wasn't mailed to zoe@lab.example: "

result, heard = run(recipient_reply=b"550 no such user")
expect_stop(result, 3, UNSENT + "the relay answered 550 no such user")
assert heard["message"] == b""

result, heard = run(final_reply=b"451 try later")
expect_stop(result, 3, UNSENT + "the relay answered 451 try later")

result, heard = run(final_reply=None)
expect_stop(
    result,
    4,
    "the sheet may not have reached zoe@lab.example: "
    "the exchange with the relay broke off (stage: end_of_data)",
)

# This relay offers no STARTTLS, so it only gets mail with --no-tls.
result, heard = run(flags=())
expect_stop(
    result, 3, UNSENT + "the relay doesn't offer TLS, or the password login that SMTP_LOGIN needs"
)
assert heard == {"recipients": [], "message": b""}

Path("roster.csv").write_text(FILES["roster.csv"].replace("zoe@", "zoë@"), encoding="utf-8")
result, heard = run()
expect_stop(
    result,
    3,
    "the sheet wasn't mailed to zoë@lab.example: the relay doesn't take addresses that aren't ASCII",
)
