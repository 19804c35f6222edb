// How an account fares in one run of `send`.
import ./history { Status }
import ./notice { Problem }

pub type Outcome =
  | sent
  | sent_earlier
  | changed_since_sent             // An earlier run sent it, from files that said something else.
  | unconfirmed_earlier(id: Text)  // An earlier run may have sent it.
  | told                           // The clerk gave the account the text that it has now.
  | changed_since_told
  | unwritable(Problem)
  | not_reached  // It's owed, but the mailing had stopped.
  | refused(reason: Text)
  | unconfirmed(id: Text, reason: Text)
  | relay_unavailable(reason: Text)
  | log_failed(reason: Text)  // It wasn't sent.
  | sent_but_not_logged(reason: Text)

// What the logs already say of an account, or none if it has heard nothing. It takes the ids of the
// notice and the text that the files now have for it, if any. The text's is seldom needed, and
// takes a hash.
pub fn Outcome.from_logs(status: Status, notice_id: Str?, text_id: fn() -> Text?) -> Outcome? {
  match status {
    :owed => none
    :unconfirmed(id) => :unconfirmed_earlier(id)
    :sent(id) => if notice_id == id { :sent_earlier } else { :changed_since_sent }
    :told(id) => if text_id() == id { :told } else { :changed_since_told }
  }
}

// After these, the next account would probably fare no better, and might be left unconfirmed too.
pub fn Outcome.stops_the_mailing(self) -> Bool {
  self is :unconfirmed(_, _) | :relay_unavailable(_) | :log_failed(_) | :sent_but_not_logged(_)
}
