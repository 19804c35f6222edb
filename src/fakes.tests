// A relay that accepts everything, and logs that are kept in memory.
import smtp
import ./history { Entry, Event, History, Mail, Status }
import ./logs { Logs }
import ./relay { Relay }
import ./stock { Code }

pub shared type FakeRelay { pub delivered: Size = 0 }

pub FakeRelay is Relay {
  fn offer(self, _account: Code, _to: smtp.Address, _message: Str) -> Relay.offer { :ready }

  fn commit(edit self, _account: Code) -> Relay.commit {
    @delivered += 1
    :accepted
  }
}

pub shared type FakeLogs { pub known: History = History.new() }

pub FakeLogs is Logs {
  fn status(self, account: Code) -> Status { @known.status(account) }
  fn mail(self, account: Code) -> Mail { @known.past(account).mail }
  fn revocable_telling(self, account: Code) -> Text? { @known.past(account).revocable }
  fn accounts(self) -> List<Code> { @known.accounts() }

  fn record(edit self, account: Code, event: Event, id: Str) -> Logs.record {
    @known.apply(Entry { account, event, id, at: Moment.epoch() })
    :saved
  }
}
