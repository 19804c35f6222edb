import fake_net
import test_peers { PeerEvent, Step, with_peers }

with fake_net

// The relay gives `reply` to the `nth` line that starts with `at`, and otherwise accepts
// everything. A reply of "hang up" or "silence" does that instead.
// One that pipelines holds its replies until it has dealt with all the lines that came together.
data Quirk { at: Text = "none", nth: Int = 1, reply: Text = "", pipelines: Bool = false }

type Server {
  quirk: Quirk,
  seen: Int = 0,
  in_body: Bool = false,
  connections: Int = 0,
  taken: Int = 0,
}

fn Server.hear(edit self, event: PeerEvent, edit received: List<u8>) -> List<Step> {
  var steps = List<Step>()
  if event.kind is :opened {
    (@connections, @in_body) = (@connections + 1, false)
    steps.extend(@answer("greeting", "220 ready"))
  }

  while test_peers.read_line(edit received) is some(bytes) {
    line = bytes.utf8_lossy().trim()
    if @in_body and line != "." { continue }
    @in_body = line == "DATA"
    if line == "." { @taken += 1 }
    if line == "QUIT" { continue }
    offers_pipelining = @quirk.pipelines and line.starts_with("EHLO")
    ok = if offers_pipelining { "250-ok\r\n250 PIPELINING" } else { "250 ok" }
    answer = @answer(line, if @in_body { "354 go on" } else { ok })
    if @quirk.pipelines and answer is [] | [Step { action: :close, .. }] {
      received.clear()
      return answer
    }

    steps.extend(answer)
  }

  steps
}

fn Server.answer(edit self, line: Str, usual: Str) -> List<Step> {
  is_match = line.starts_with(@quirk.at)
  if is_match { @seen += 1 }
  match if is_match and @seen == @quirk.nth { @quirk.reply[..] } else { usual } {
    "hang up" => [Step { action: :close }]
    "silence" => []
    reply => [test_peers.send(1, "{reply}\r\n")]
  }
}

fn address(text: Str) -> smtp.Address { smtp.Address.parse(text) else panic("it's valid") }

fn send_one(commits: Bool) -> Text {
  // A line with only a dot mustn't end the message early.
  offered = Relay.offer("A", address("a@x.test"), "Subject: hello\r\n\r\n.\r\nbye\r\n")
  if offered is not :ready or not commits { "offer {offered}" } else { "{Relay.commit("A")}" }
}

// Sends two messages, and returns how each ended, and what the relay saw.
fn send_two(quirk: Quirk, security: Security = :off, commits: Bool = true) -> (List<Text>, Server) {
  var server = Server { quirk }
  peer = settings.parse_peer("relay:25") else panic("it's valid")
  route = Route { peer, security, sender: address("ops@broker.test") }
  run = with_peers(
    1h,
    [test_peers.Server { port: 25 }],
    [],
    (event, edit received) => server.hear(event, edit received),
    () => {
      var relay = SmtpRelay.new(route)
      outcomes: List<Text> = with Relay = edit relay { [send_one(commits), send_one(commits)] }
      relay.close()
      outcomes
    },
  )
  (run.result else panic("it finishes"), server)
}

test "messages share a connection" {
  (outcomes, server) = send_two(Quirk {})
  expect outcomes == ["accepted", "accepted"]
  expect (server.connections, server.taken) == (1, 2)
}

test "a message that's only offered isn't delivered" {
  (outcomes, server) = send_two(Quirk {}, commits: false)
  expect outcomes == ["offer ready", "offer ready"]
  expect server.taken == 0
}

test "a connection that's used up is replaced" {
  reply = each("421 too many messages", "452 too many messages", "hang up", "silence")
  (outcomes, server) = send_two(Quirk { at: each("MAIL", "RCPT"), nth: 2, reply })
  expect outcomes == ["accepted", "accepted"]
  expect (server.connections, server.taken) == (2, 2)
}

test "each failure says whether the message may have gone, and the next one still goes" {
  (at, reply, expected) = each(
    ("greeting", "554 go away", `offer unavailable("554 go away")`),
    ("greeting", "silence", `offer unavailable("no reply in 300s")`),
    ("MAIL", "530 sign in first", `offer unavailable("530 sign in first")`),
    ("MAIL", "silence", `offer unavailable("no reply in 300s")`),
    ("RCPT", "550 no such user", `offer refused("550 no such user")`),
    ("RCPT", "hang up", `offer refused("the relay hung up")`),
    (".", "451 try later", `refused("451 try later")`),
    (".", "554 spam", `refused("554 spam")`),
    (".", "299 odd", `unknown("unexpected reply: 299 odd")`),
    (".", "what?", `unknown("the relay's reply isn't SMTP")`),
    (".", "hang up", `unknown("the relay hung up")`),
    (".", "silence", `unknown("no reply in 600s")`),
  )
  expect send_two(Quirk { at, reply }).0 == [expected, "accepted"]
}

// Stopping for one account's trouble would keep all the later ones from ever being mailed.
test "trouble stops the mailing exactly when it comes before the relay hears of the account" {
  at = each("greeting", "EHLO", "MAIL", "RCPT", "DATA")
  reply = each("421 closing", "451 try later", "530 sign in", "550 no", "?", "hang up", "silence")
  quirk = Quirk { at, reply, pipelines: each(false, true) }
  expected = if at == "EHLO" and reply.starts_with("5") {
    "accepted"  // The client tries HELO instead.
  } else if at is "RCPT" | "DATA" {
    "offer refused"
  } else {
    "offer unavailable"
  }

  expect send_two(quirk).0.map(outcome => copy outcome.cut('(').0) == [expected, "accepted"]
}

test "nothing is sent in the clear when TLS was asked for" {
  (outcomes, server) = send_two(Quirk {}, security: :starttls)
  expect outcomes[0] == `offer unavailable("the relay doesn't offer STARTTLS")`
  expect server.taken == 0
}
