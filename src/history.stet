// What has happened to each account's notice on one trading day.
import ./stock { Code }

pub type Event =
  | started   // The notice's last line is about to go to the relay.
  | accepted  // The relay took it. This is the only event in the sent log.
  | refused   // The relay said that it didn't take it.
  | found     // The clerk found an unconfirmed notice in the relay's own records.
  | lost      // The clerk found that the relay never took it.
  | phoned    // The clerk gave the account its text by phone.
  | posted    // The clerk gave it by post.
  | untold    // The clerk took back its latest telling, which was recorded by mistake.

// The Text is the id of the notice that went, or may have, or of the text that the clerk last gave.
pub type Status = owed | unconfirmed(Text) | sent(Text) | told(Text)

// The id is of a text if the event is a telling or takes one back, and otherwise of a notice.
pub data Entry { account: Code, event: Event, id: Text, at: Moment }

// What became of the latest attempt, and on whose word. The clerk's can be corrected, and the
// relay's can't. The Text is the notice's id.
pub type Mail = untried | unconfirmed(Text) | accepted(Text) | refused | found(Text) | lost(Text)

// What the logs say of one account. Its mail is kept apart from its tellings, so that what became
// of the notice is still known if they're taken back. Each Text is an id.
pub type Past {
  pub readonly mail: Mail = :untried,
  pub readonly revocable: Text? = none,  // The latest telling, unless one was taken back since.
  lasting: Text? = none,                 // The last of the other tellings that stand.
}

pub fn Past.new() -> Past { Past {} }

// No mail follows a telling that stands, so that's the last thing that the account heard.
pub fn Past.status(self) -> Status {
  if (@revocable else @lasting) is some(id) { return :told(id) }
  match @mail {
    :untried | :refused | :lost(_) => :owed
    :unconfirmed(id) => :unconfirmed(id)
    :accepted(id) | :found(id) => :sent(id)
  }
}

pub type History { pasts: Map<Code, Past> }

pub fn History.new() -> History { History { pasts: Map() } }

pub fn History.past(self, account: Code) -> Past { @pasts.get(account) else Past.new() }

pub fn History.status(self, account: Code) -> Status { @past(account).status() }

pub fn History.accounts(self) -> List<Code> {
  claim every account: Code { @status(account) is :owed or result.has(account) }

  @pasts.keys()
}

// Whether an account's mail could have come to this, given what the log of attempts alone says of
// it. Whatever the sent log adds follows a saved attempt, and an acceptance follows one that
// stands.
fn Mail.can_follow(self, attempted: Mail) -> Bool {
  match attempted {
    :untried => self is :untried
    :refused | :lost(_) => self is not :accepted(_)
    :unconfirmed(_) | :found(_) | :accepted(_) => true
  }
}

// Finds an account whose attempt is missing from `attempts`, which is this history without the sent
// log. One that has no attempt at all is preferred.
pub fn History.missing_attempt(self, attempts: History) -> Code? {
  claim (result is none)
    == every account: Code { @past(account).mail.can_follow(attempts.past(account).mail) }

  missing = @pasts.filter_map(
    (account, past) => if past.mail.can_follow(attempts.past(account).mail) {
      none
    } else {
      account
    }
  )
  missing.min_by(account => attempts.past(account).mail is not :untried)
}

pub spec fn Past.after(self, event: Event, id: Text) -> Past {
  if @mail is :accepted(_) and event is not :phoned | :posted | :untold { return self }
  if @mail is :found(_) and event is :started | :refused { return self }
  match event {
    :started => Past { ..self, mail: :unconfirmed(id) }
    :accepted => Past { ..self, mail: :accepted(id) }
    :refused => Past { ..self, mail: :refused }
    :found => Past { ..self, mail: :found(id) }
    :lost => Past { ..self, mail: :lost(id) }
    :phoned | :posted => Past { ..self, revocable: id, lasting: @revocable else @lasting }
    :untold => Past { ..self, revocable: none }
  }
}

pub spec fn Past.after_all(self, account: Code, entries: [Entry]) -> Past {
  entry = entries.last() else return self
  earlier = @after_all(account, entries[..entries.size - 1])
  if entry.account == account { earlier.after(entry.event, entry.id) } else { earlier }
}

spec fn count_of(account: Code, events: [Event], entries: [Entry]) -> Int {
  entries.count(entry => entry.account == account and events.has(entry.event))
}

// Whatever else either log has, an account that has been told more often than that was taken back
// isn't owed mail.
pub proof fn a_telling_lasts(start: Past, account: Code, entries: [Entry]) {
  spec standing = Int(start.status() is :told(_))
    + count_of(account, [:phoned, :posted], entries)
    - count_of(account, [:untold], entries)

  claim if standing >= 1 { start.after_all(account, entries).status() is :told(_) }
  claim if standing >= 2 { start.after_all(account, entries).lasting is not none }

  if entries.size > 0 { a_telling_lasts(start, account, entries[..entries.size - 1]) }
}

// Once a telling is taken back, the account is as if neither entry were there, whatever mail
// follows. From its next telling on, nothing at all sets the two apart. `untell` adds no entry
// before then, since there's no revocable telling.
pub proof fn a_telling_taken_back_counts_for_nothing(start: Past, telling: Entry, later: [Entry]) {
  require telling.event is :phoned | :posted
  require count_of(telling.account, [:untold], later) == 0

  spec taken_back = start.after(telling.event, telling.id).after(:untold, telling.id)
  spec mended = taken_back.after_all(telling.account, later)
  spec without_either = start.after_all(telling.account, later)

  claim mended.status() == without_either.status() and mended.mail == without_either.mail
  claim if count_of(telling.account, [:phoned, :posted], later) == 0 {
    mended.revocable is none
  } else {
    mended == without_either
  }

  if later.size > 0 {
    a_telling_taken_back_counts_for_nothing(start, telling, later[..later.size - 1])
  }
}

// However often the clerk has settled a notice, it's as if only the latest finding had been given,
// whatever tellings came between.
pub proof fn the_latest_finding_decides(start: Past, earlier: [Entry], latest: Entry) {
  require start.mail is :unconfirmed(_) and latest.event is :found | :lost
  require count_of(latest.account, [:started, :accepted, :refused], earlier) == 0

  claim start.after_all(latest.account, earlier).after(latest.event, latest.id).mail
    == start.after(latest.event, latest.id).mail

  if earlier.size > 0 {
    the_latest_finding_decides(start, earlier[..earlier.size - 1], latest)
  }
}

pub fn History.apply(edit self, entry: Entry) {
  spec was = (old self).past(entry.account)

  claim @past(entry.account) == was.after(entry.event, entry.id)

  // Nothing makes an accepted notice owed again. Only the clerk's correction does that to a found
  // one, and only a sure "no" to one that may have gone. A telling hides none of them for good.
  claim if entry.event is :accepted { @past(entry.account).mail is :accepted(_) }
  claim if was.mail is :accepted(_) { @past(entry.account).mail == was.mail }
  claim if was.mail is :found(_) and entry.event is not :lost {
    @past(entry.account).mail is :found(_) | :accepted(_)
  }

  claim if @status(entry.account) is :owed {
    entry.event is :refused | :lost
      or (entry.event is :untold and was.mail is :untried | :refused | :lost(_))
  }

  claim if entry.event is :phoned | :posted | :untold { @past(entry.account).mail == was.mail }

  // An account that has been told stays so until that's taken back, and it's known by the last text
  // that it was given.
  claim if was.status() is :told(_) { @status(entry.account) is :told(_) or entry.event is :untold }
  claim if entry.event is :phoned | :posted { @status(entry.account) == :told(entry.id) }
  claim every other: Code {
    other == entry.account or @past(other) == (old self).past(other)
  }

  edit past = @pasts.get_or_insert(entry.account, Past.new())
  match entry.event {
    :phoned | :posted => {
      if past.revocable is not none { past.lasting = past.revocable }
      past.revocable = entry.id
    }
    :untold => past.revocable = none
    _ if past.mail is :accepted(_) => {}
    :started | :refused if past.mail is :found(_) => {}
    :started => past.mail = :unconfirmed(entry.id)
    :accepted => past.mail = :accepted(entry.id)
    :refused => past.mail = :refused
    :found => past.mail = :found(entry.id)
    :lost => past.mail = :lost(entry.id)
  }
}
