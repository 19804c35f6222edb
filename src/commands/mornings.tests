// Random mornings of edits, sends, tellings and settlements, compared with a plain model.
import server/scenarios { read_file, write_file }
import ../follow_up { Finding }
import ../main {
  expect_nothing_to_take_back, one_call, pending_headings, recipients, run_send, run_settle,
  run_told, run_untell, sent_log, sent_path, with_tool, write_inputs,
}

with scenarios

// A model of the follow-up, from the tickets' words. It keeps what each account heard, and no ids.
type Name = p | q
type Stake = covered | uncovered | look_alike | unassigned
type Mailbox = home | work | blank
data Rows { stake: Stake, mailbox: Mailbox }
type Heard = nothing | maybe_mail(Rows) | mail(Rows) | clerk(Stake)

data Customer {
  name: Text,
  rows: Rows,
  heard: Heard = :nothing,
  mails: Int = 0,
  before_tellings: List<Heard> = [],  // What it had heard before each telling that stands.
  is_told_since_untell: Bool = false,
  settled: (Finding, Rows)? = none,  // The clerk's latest finding on its latest mail.
}

type Step =
  | set_stake(Name, Stake)
  | set_mailbox(Name, Mailbox)
  | send(loses_acceptances: Bool)
  | tell(Name)
  | untell(Name)
  | settle(Name, Finding)

// Returns none unless it's pending.
fn Customer.heading(self) -> Text? {
  match @heard {
    :nothing if @rows.stake is :unassigned => none
    :nothing if @rows.mailbox is :blank => "not mailed: it has no email address"
    :nothing => "not mailed"
    :maybe_mail(_) => "may have been mailed"
    :mail(rows) if rows == @rows => none
    :clerk(stake) if stake == @rows.stake => none
    else => "heard something else"
  }
}

fn write_customers(customers: [Customer]) {
  var calls = "", positions = ""
  for one in customers {
    if one.rows.stake is not :unassigned { calls.add(one_call.replace("A1", one.name)) }
    email = if one.rows.mailbox is :blank { "" } else { "{one.name}@{one.rows.mailbox.name}.test" }
    holding = match one.rows.stake {
      :covered | :unassigned => "XYZ,150"
      :uncovered => "XYZ,40"
      :look_alike => "X.YZ,150"
    }

    positions.add("{one.name},{email},{holding}\n")
  }

  write_inputs(calls, positions)
}

fn model_headings(customers: [Customer]) -> List<Text> {
  uncovered = customers.filter(one => one.rows.stake is :uncovered)
  others = customers.filter(one => one.rows.stake is :covered | :look_alike)
  left = customers.filter(one => one.rows.stake is :unassigned).sorted_by(one => one.name[..])
  headings = (uncovered + others + left).filter_map(one => "{one.name}: {try one.heading()}")
  mailed = customers.count(one => one.heard is :mail(_) and one.heading() is none)
  told = customers.count(one => one.heard is :clerk(_) and one.heading() is none)
  headings + ["2027-01-06: {mailed} mailed, {told} told, {headings.size} pending"]
}

fn send_to_customers(edit customers: List<Customer>, loses_acceptances: Bool) {
  earlier = read_file(sent_path) else ""
  exit_code = run_send().exit_code
  var mailed = List<Int>()
  for at, edit one in customers {
    is_writable = one.rows.stake is :covered | :uncovered and one.rows.mailbox is not :blank
    if one.heard is :nothing and is_writable {
      (one.heard, one.mails, one.settled) = (:mail(one.rows), one.mails + 1, none)
      mailed.push(at)
    }
  }

  expect exit_code == if customers.all(one => one.heading() is none) { 0 } else { 1 }
  if loses_acceptances {
    write_file(sent_path, earlier)
    for at in mailed { customers[at].heard = :maybe_mail(customers[at].rows) }
  }
}

fn Step.take_with(self, edit customers: List<Customer>) {
  match self {
    :set_stake(name, stake) => customers[Int(name)].rows.stake = stake
    :set_mailbox(name, mailbox) => customers[Int(name)].rows.mailbox = mailbox
    :send(loses_acceptances) => send_to_customers(edit customers, loses_acceptances)
    :tell(name) => {
      edit one = customers[Int(name)]
      can_be_told = one.heading() is not none and one.rows.stake is not :look_alike
      earlier = sent_log()
      expect run_told(one.name).exit_code == if can_be_told { 0 } else { 2 }
      expect sent_log() == earlier
      if can_be_told {
        one.before_tellings.push(one.heard)
        (one.heard, one.is_told_since_untell) = (:clerk(one.rows.stake), true)
      }
    }
    :untell(name) => {
      edit one = customers[Int(name)]
      if not one.is_told_since_untell { return expect_nothing_to_take_back(one.name) }
      earlier = sent_log()
      expect run_untell(one.name).exit_code == 0 and sent_log() == earlier
      one.heard = one.before_tellings.pop() else panic("it was told")
      one.is_told_since_untell = false
    }
    :settle(name, finding) => {
      edit one = customers[Int(name)]

      // A correction is as if the earlier finding had never been given.
      if one.settled is some((given, rows)) and given != finding and one.heard is not :clerk(_) {
        one.heard = :maybe_mail(rows)
      }

      earlier = sent_log()
      exit_code = run_settle(one.name, finding.name).exit_code
      expect exit_code == if one.heard is :maybe_mail(_) { 0 } else { 2 }
      expect sent_log() == earlier
      if one.heard is :maybe_mail(rows) {
        one.heard = if finding is :found { :mail(rows) } else { :nothing }
        one.settled = (finding, rows)
      }
    }
  }
}

fn expect_the_model_to_hold(first: Rows, second: Rows, steps: [Step]) {
  // The third never changes, so that the assignments file always names a day.
  var customers: List<Customer> = [
    Customer { name: "Q2", rows: first },
    Customer { name: "P1", rows: second },
    Customer { name: "R3", rows: Rows { stake: :covered, mailbox: :home } },
  ]
  write_customers(customers)
  for step in steps {
    step.take_with(edit customers)
    write_customers(customers)
    expect pending_headings() == model_headings(customers)
    mails = recipients()
    for one in customers {
      expect mails.count(to => to.starts_with(one.name)) == one.mails
    }
  }
}

test "who is pending and who is mailed match the model after every step" (
  first: Rows,
  second: Rows,
  steps: [Step; 12],
) {
  set_time_limit(120s)
  with_tool(() => expect_the_model_to_hold(first, second, steps))
}

// Those steps seldom tell one account several times, so each of these turns does.
data Turn { first: Step, stake: Stake, untells: Bool }

test "the model holds if one account is told again and again" (rows: Rows, turns: [Turn; 4]) {
  set_time_limit(120s)
  var steps = List<Step>()
  for turn in turns {
    steps.extend([turn.first, :set_stake(:p, turn.stake), :tell(:p)])
    if turn.untells { steps.push(:untell(:p)) }
  }

  with_tool(() => expect_the_model_to_hold(rows, rows, steps))
}

test "the model holds if one notice is settled again and again" (turns: [(Step, Finding); 5]) {
  set_time_limit(120s)
  var steps: List<Step> = [:send(true)]
  for (first, finding) in turns { steps.extend([first, :settle(:p, finding)]) }

  rows = Rows { stake: :covered, mailbox: :home }
  with_tool(() => expect_the_model_to_hold(rows, rows, steps))
}
