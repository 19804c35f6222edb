// The logs know a notice or a text by its id, which is its trading day and the start of a hash.
import codec
import sha256
import time
import ./log_format
import ./notice { Notice }
import ./wording

const hash_digits = 24

fn make(date: time.Date, hashed: Str) -> Text {
  "{date}-{codec.hex(sha256.sha256(hashed)[..hash_digits / 2])}"
}

// Whether `make` could have returned this.
pub fn is_well_formed(id: [u8]) -> Bool {
  (date, some(hash)) = id.cut_last('-') else return false
  time.Date.parse(date) is not none
    and hash.size == hash_digits
    and hash.all(digit => digit is '0'..='9' | 'a'..='f')
}

// This, after any date, is a well-formed id.
pub const sample_ending: Text = "-" + "0".repeat(hash_digits)

// The left side of the Message-ID. It depends only on what the notice says and where it goes, so a
// rerun can tell whether either has changed.
pub fn of_notice(notice: Notice) -> Text {
  claim result.ends_with(
    codec.hex(sha256.sha256(notice.address.as_str() + "\n" + wording.body(notice))[..12])
  )
  claim log_format.can_hold(result)

  make(notice.date, "{notice.address.as_str()}\n{wording.body(notice)}")
}

// What the logs keep of a text that the clerk gave. Unlike a notice's id, it covers no address.
pub fn of_text(date: time.Date, text: Str) -> Text {
  claim result.ends_with(codec.hex(sha256.sha256(text)[..12]))
  claim log_format.can_hold(result)

  make(date, text)
}
