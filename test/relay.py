#!/usr/bin/env python3
"""Runs the built program, $PROGRAM, against a real SMTP server on the loopback address."""
import base64
import email
import email.policy
import os
import socketserver
import ssl
import subprocess
import tempfile
import threading
import unittest

HEADER = "trade_date,account,symbol,expiry,type,strike,contracts,contract_size\n"


class Session(socketserver.BaseRequestHandler):
    def secure(self):
        self.request = self.server.tls.wrap_socket(self.request, server_side=True)
        self.lines = self.request.makefile("rb")

    def reply(self, text):
        self.request.sendall(text.encode() + b"\r\n")

    def handle(self):
        try:
            self.converse()
        except OSError:
            pass  # The program was killed, or it didn't trust the certificate.
        finally:
            self.request.close()

    def converse(self):
        self.lines = self.request.makefile("rb")
        if self.server.security == "implicit":
            self.secure()
        self.reply("220 ready")
        while line := self.lines.readline().decode().strip():
            if line.startswith("EHLO"):
                self.reply("250-hello\r\n250-STARTTLS\r\n250 AUTH PLAIN")
            elif line == "STARTTLS":
                self.reply("220 go on")
                self.secure()
            elif line.startswith("AUTH PLAIN"):
                _, user, password = base64.b64decode(line.split()[2]).decode().split("\0")
                self.server.logins.append(user)
                self.reply("235 ok" if password == "right" else f"535 {password} is wrong")
            elif line == "DATA":
                self.receive_message()
            else:
                self.reply("250 ok")

    def receive_message(self):
        self.reply("354 go on")
        message = []
        while (line := self.lines.readline()) != b".\r\n":
            if not line:
                return
            message.append(line)
        if self.server.refusals > 0:
            self.server.refusals -= 1
            return self.reply("451 try later")
        self.server.messages.append(b"".join(message))
        self.server.before_accepting()
        self.reply("250 accepted")


class Relay(socketserver.ThreadingTCPServer):
    daemon_threads = True

    def __init__(self, security):
        super().__init__(("127.0.0.1", 0), Session)
        self.security, self.messages, self.logins = security, [], []
        self.refusals = 0
        self.before_accepting = lambda: None
        self.tls = ssl.SSLContext(ssl.PROTOCOL_TLS_SERVER)
        self.tls.load_cert_chain("cert.pem", "key.pem")
        threading.Thread(target=self.serve_forever, daemon=True).start()


def setUpModule():
    subprocess.run(
        "openssl req -x509 -newkey rsa:2048 -nodes -days 2 -subj /CN=relay -keyout key.pem"
        " -out cert.pem -addext subjectAltName=IP:127.0.0.1"
        " -addext basicConstraints=critical,CA:FALSE".split(),
        check=True,
        capture_output=True,
    )


class Sending(unittest.TestCase):
    def prepare(self, security, accounts):
        self.relay = Relay(security)
        self.addCleanup(self.relay.server_close)
        self.addCleanup(self.relay.shutdown)
        self.log = tempfile.mkdtemp(dir=".")
        with open("assignments.csv", "w") as file:
            file.write(HEADER)
            file.writelines(f"2027-01-06,A{n},XYZ,2027-01-15,call,50,1,100\n" for n in range(accounts))
        with open("positions.csv", "w") as file:
            file.write("account,email,symbol,shares\n")
            file.writelines(f"A{n},a{n}@example.com,XYZ,{n}\n" for n in range(accounts))

    def send(self, *options, roots="cert.pem", password="right"):
        command = [os.environ["PROGRAM"], "send", "assignments.csv", "positions.csv"]
        command += ["--log", self.log, "--from", "ops@example.com", "--tls", self.relay.security]
        command += ["--relay", f"127.0.0.1:{self.relay.server_address[1]}", *options]
        settings = {"RELAY_PASSWORD": password} | ({"SSL_CERT_FILE": roots} if roots else {})
        pipe = subprocess.PIPE
        self.process = subprocess.Popen(command, env=settings, stdout=pipe, stderr=pipe, text=True)
        self.stdout, self.stderr = self.process.communicate(timeout=240)
        return self.process.returncode

    def follow_up(self, name, *options):
        command = [os.environ["PROGRAM"], name, "assignments.csv", "positions.csv", "--log", self.log]
        pipe = subprocess.PIPE
        return subprocess.Popen([*command, *options], stdout=pipe, text=True)

    def recipients(self):
        return [email.message_from_bytes(message)["To"] for message in self.relay.messages]

    def sent_log(self):
        with open(f"{self.log}/2027-01-06.sent") as file:
            return [line.split("\t")[0] for line in file]

    def test_signs_in_over_either_kind_of_tls(self):
        for security in ["starttls", "implicit"]:
            self.prepare(security, 2)
            self.assertEqual(self.send("--user", "ops"), 0, self.stderr)
            self.assertEqual((self.relay.logins, len(self.relay.messages)), (["ops"], 2))
            message = email.message_from_bytes(self.relay.messages[1], policy=email.policy.default)
            self.assertEqual(message["To"], "a1@example.com")
            self.assertEqual(
                message.get_content().splitlines()[:2],
                ["NEWLY UNCOVERED SHORT STOCK", "  XYZ: now -99 (short)"],
            )

    def test_a_wrong_password_is_tried_once_and_never_shown(self):
        self.prepare("starttls", 3)
        self.assertEqual(self.send("--user", "ops", password="hunter2"), 1)
        self.assertIn("535", self.stderr)
        self.assertNotIn("hunter2", self.stderr)
        self.assertEqual((self.relay.logins, self.relay.messages), (["ops"], []))

    def test_an_untrusted_relay_gets_nothing(self):
        self.prepare("starttls", 1)
        self.assertEqual(self.send("--user", "ops", roots=None), 1)
        self.assertEqual((self.relay.logins, self.relay.messages), ([], []))

    def test_a_kill_before_the_relays_answer_leads_to_no_second_copy(self):
        def kill_at_the_second():
            if len(self.relay.messages) == 2:
                self.process.kill()
                self.process.wait()

        self.prepare("off", 4)
        self.relay.before_accepting = kill_at_the_second
        self.assertEqual(self.send(), -9)
        self.assertEqual(self.send(), 1)
        self.assertEqual(self.recipients(), [f"a{n}@example.com" for n in range(4)])
        self.assertEqual(self.sent_log(), ["A0", "A2", "A3"])

        # The clerk is given the id that the relay has for the notice.
        message_id = email.message_from_bytes(self.relay.messages[1])["Message-ID"]
        self.assertIn("A1: may have been sent", self.stderr)
        self.assertIn(message_id.strip("<>").split("@")[0], self.stderr)

    def test_a_refusal_at_the_last_line_is_retried_by_the_next_run(self):
        self.prepare("off", 3)
        self.relay.refusals = 1
        self.assertEqual(self.send(), 1)
        self.assertEqual(self.stderr, "notices: A0: not sent: 451 try later\n")
        self.assertEqual(self.send(), 0, self.stderr)
        self.assertEqual(self.recipients(), [f"a{n}@example.com" for n in [1, 2, 0]])

    def test_a_busy_day(self):
        accounts = int(os.environ.get("ACCOUNTS", 1000))
        self.prepare("off", accounts)
        with open("positions.csv", "a") as file:
            file.writelines(f"Z{n},z{n}@example.com,XYZ,{n}\n" for n in range(200 * accounts))
        self.assertEqual((self.send(), self.send()), (0, 0), self.stderr)
        self.assertEqual(self.recipients(), [f"a{n}@example.com" for n in range(accounts)])
        self.assertEqual(len(self.sent_log()), accounts)

        # A correction makes everyone pending. The list fills its pipe, as it would a pager's, and
        # an account is told meanwhile.
        with open("assignments.csv", "a") as file:
            file.writelines(f"2027-01-06,A{n},ABC,2027-01-15,put,50,1,100\n" for n in range(accounts))
        with self.follow_up("pending") as listing:
            self.assertEqual(listing.stdout.readline(), "A0: heard something else\n")
            with self.follow_up("told", "A0", "--by", "phone") as telling:
                self.assertEqual(telling.stdout.read(), "A0: told by phone\n")
            summary = listing.stdout.readlines()[-1]
        self.assertEqual(summary, f"2027-01-06: 0 mailed, 0 told, {accounts} pending\n")
        self.assertEqual((listing.returncode, telling.returncode), (1, 0))

        # That call is taken back. The account was mailed before it, so it isn't mailed again.
        untell = [os.environ["PROGRAM"], "untell", "2027-01-06", "A0", "--log", self.log]
        self.assertEqual(subprocess.check_output(untell, text=True), "A0: telling taken back\n")
        self.assertEqual(self.send(), 1)
        self.assertIn("A0: sent earlier", self.stderr)
        self.assertEqual(len(self.relay.messages), accounts)

    def test_a_finding_is_corrected_on_a_busy_day(self):
        accounts = int(os.environ.get("ACCOUNTS", 1000))
        self.prepare("off", accounts)
        with open(f"{self.log}/2027-01-06.attempts", "w") as file:
            for event in ["started", "lost", "found"]:
                file.writelines(f"A{n}\t{event}\tunknown\t2027-01-07T08:15:00Z\n" for n in range(accounts))
        settle = [os.environ["PROGRAM"], "settle", "2027-01-06", "A7", "--as", "lost", "--log", self.log]
        self.assertEqual(subprocess.check_output(settle, text=True), "A7: settled as lost\n")
        self.assertEqual(self.send(), 1)
        self.assertEqual((self.recipients(), self.sent_log()), (["a7@example.com"], ["A7"]))


unittest.main()
