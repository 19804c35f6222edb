// Hands messages to the SMTP relay. That takes two calls, because a relay discards a message that
// lacks its last line: until `commit`, a failure or a crash is known to have sent nothing.
import net
import settings
import smtp
import tasks
import tls { Tls }
import ./stock { Code }

pub port Relay {
  // Sends all but the last line. `:refused` is about this message, and `:unavailable` about any.
  offer(account: Code, to: smtp.Address, message: Str) within forever
    -> ready | refused(Text) | unavailable(Text)

  // Completes the message that's `:ready`. After `:unknown`, the relay may or may not have it.
  commit(account: Code) within forever -> accepted | refused(Text) | unknown(Text)
}

pub type Security = starttls | implicit | off
pub data Login { user: Text, password: settings.Secret }

// The relay is greeted with the sender's domain, so that has to be a host name.
pub type Sender = smtp.Address
  where smtp.Client.new(domain(it), it, [it], smtp.Options {}) is not none

fn domain(address: smtp.Address) -> Str { address.as_str().cut_last('@').1 else "" }

pub data Route { peer: settings.Peer, security: Security, sender: Sender, login: Login? = none }

// One connection is used for as long as the relay keeps accepting messages.
pub unique type SmtpRelay { route: Route, state: State }

type State = disconnected | idle(Session) | offered(Code, Session)
unique type Session { connection: net.Conn, client: smtp.Client }

// Why a message got no further.
type Trouble = refused(Text) | no_answer(Text)

// These limits come from RFC 5321, 4.5.3.2.
const reply_limit = 5m
const final_reply_limit = 10m

pub fn SmtpRelay.new(route: Route) -> SmtpRelay { SmtpRelay { route, state: :disconnected } }

pub SmtpRelay is Relay {
  fn offer(edit self, account: Code, to: smtp.Address, message: Str) -> Relay.offer {
    // This message is written, for this address alone, and isn't completed.
    claim before smtp.Client.write_data(client, written, _) {
      written == message and client.envelope_to() == [to]
    }

    claim if result is :ready { last smtp.Client.write_data returned true }
    claim smtp.Client.end_data never called

    // Relays limit how many messages a connection may carry, so a failure here gets a new one.
    if replace(edit @state, :disconnected) is :idle(idle) {
      var reused = take idle
      if reused.offer_next(@route, to, message) {
        @state = :offered(account, reused)
        return :ready
      }
    }

    var session = connect(@route, to) catch e { return :unavailable(e.reason()) }
    session.send_all_but_last_line(@route, [], message) catch e {
      // Up to the sender, every message starts the same way, so the next would fare no better.
      is_about_message = session.client.is_sender_accepted()
      return if is_about_message { :refused(e.reason()) } else { :unavailable(e.reason()) }
    }

    @state = :offered(account, session)
    :ready
  }

  fn commit(edit self, account: Code) -> Relay.commit {
    claim smtp.Client.end_data called
    claim (result is :accepted) == (last smtp.Client.read returned :sent)

    // A refusal lets the next run send it again, so it takes a 4xx or a 5xx from the relay.
    claim if result is :refused(_) {
      any smtp.Client.read(client, _, _) returned :failed(:refused) { 400 <= client.code <= 599 }
    }

    :offered(offered, waiting) =
      replace(edit @state, :disconnected) else panic("a message is offered before it's committed")
    if offered != account {
      panic("the message that's committed is the one that was offered")
    }

    var session = take waiting
    session.finish_message() catch e {
      return match e {
        :refused(reason) => :refused(reason)
        :no_answer(reason) => :unknown(reason)
      }
    }

    @state = :idle(session)
    :accepted
  }
}

// Says goodbye. That's only a courtesy, so a failure doesn't matter.
pub fn SmtpRelay.close(edit self) {
  if edit @state is :idle(session) {
    var output = List<u8>()
    session.client.quit(edit output)
    tasks.limit_waits(5s, () => session.connection.add(output)) catch _ {}
  }

  @state = :disconnected
}

fn Trouble.reason(self) -> Text {
  match self {
    :refused(reason) | :no_answer(reason) => reason
  }
}

fn connect(route: Route, to: smtp.Address) -> Session {
  options = smtp.Options {
    start_tls: if route.security is :starttls { :required } else { :never },
    implicit_tls: route.security is :implicit,
    sign_in: if route.login is none { :never } else { :password },
    keep_open: true,
    disable_pipelining: true,  // Otherwise a hang-up could be about the sender or the recipient.
  }

  client = smtp.Client.new(domain(route.sender), route.sender, [to], options)
    else panic("a Sender's domain is a host name")
  connection = net.connect(route.peer.host, route.peer.port) catch e {
    fail Trouble.no_answer("{e}")
  }

  if route.security is :implicit { secure(connection, route) }
  Session { connection, client }
}

fn secure(connection: net.Conn, route: Route) {
  outcome = Tls.connect(connection, route.peer.host, [], none, none)
  match outcome {
    :secured => {}
    :refused(_) | :timed_out | :canceled | :malformed =>
      fail Trouble.no_answer("{tls.describe_connect(outcome)}")
  }
}

fn Session.offer_next(edit self, route: Route, to: smtp.Address, message: Str) -> Bool {
  var output = List<u8>()
  step = @client.start_next_message(route.sender, [to], 0, false, edit output)
  if step is not :need_input { return false }
  @send_all_but_last_line(route, output, message) catch _ { return false }
  true
}

fn Session.send_all_but_last_line(edit self, route: Route, take output: List<u8>, message: Str) {
  loop {
    match @exchange(edit output, reply_limit) {
      :need_input => {}
      :start_tls => {
        secure(@connection, route)
        _ = @client.confirm_tls(edit output)
      }
      :sign_in => {
        login = route.login else panic("the client only signs in if there's a login")
        _ = @client.sign_in(login.user, login.password.expose().bytes, edit output)
      }
      :send_body => break
      :failed(failure) => fail @trouble(failure)
      :sent | :partly_sent => panic("the message hasn't been sent yet")
    }
  }

  if not @client.write_data(message, edit output) { panic("the step is send_body") }
  @write(edit output)
}

fn Session.finish_message(edit self) {
  var output = List<u8>()
  _ = @client.end_data(edit output)
  loop {
    match @exchange(edit output, final_reply_limit) {
      :need_input => {}
      :sent => return
      :failed(failure) => fail @trouble(failure)
      :start_tls | :sign_in | :send_body | :partly_sent => panic("its one recipient was accepted")
    }
  }
}

// Sends `output`, and passes the relay's next bytes to the client, which refills `output`.
fn Session.exchange(edit self, edit output: List<u8>, limit: Duration) -> smtp.Step {
  @write(edit output)
  received = tasks.limit_waits(limit, () => @connection.next()) catch e {
    fail Trouble.no_answer(if e.cause is :timed_out { "no reply in {limit}" } else { "{e}" })
  }

  @client.read(received else fail Trouble.no_answer("the relay hung up"), edit output)
}

fn Session.write(self, edit output: List<u8>) {
  if output.is_empty() { return }
  tasks.limit_waits(reply_limit, () => @connection.add(output)) catch e {
    fail Trouble.no_answer("{e}")
  }

  output.clear()
}

fn Session.trouble(self, failure: smtp.Failure) -> Trouble {
  reply = "{@client.code} {@client.last_reply_text}"
  match failure {
    // The text of this reply might repeat the password.
    :refused if @client.stage() is :sign_in => :no_answer("{@client.code} to the login")

    // Only a 4xx or a 5xx says for sure that the relay didn't take the message.
    :refused if 400 <= @client.code <= 599 => :refused(reply)
    :refused => :no_answer("unexpected reply: {reply}")
    :malformed => :no_answer("the relay's reply isn't SMTP")
    :no_tls => :no_answer("the relay doesn't offer STARTTLS")
    :no_auth_method => :no_answer("the relay doesn't take passwords")
    :no_eight_bit | :no_utf8 | :wrong_state => panic("nothing asked for that")
  }
}
