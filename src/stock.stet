// What a day's assignments do to an account's position in one stock.
import time

// An account's number or a stock's symbol. It's in capitals, with no spaces around it, so that it
// has only one spelling.
pub type Code = Text where is_code(it)

// An account may hold a fraction of a share. A short position is below zero.
pub type Shares = Decimal(6)

pub type Price = Decimal(3)
pub type Strike = Price where it > 0, "must be above zero"
pub type Count = Int where it > 0, "must be above zero"
pub type Right = call | put

pub data Series { symbol: Code, expiry: time.Date, right: Right, strike: Strike }

// Short contracts of one series that the clearing house assigned to an account.
pub data Assignment { series: Series, contracts: Count, contract_size: Count }

// A number of shares doesn't fit in `Shares`.
pub data TooManyShares {}

pub data Movement { prior: Shares, delivered: Shares, received: Shares, resulting: Shares }

const one_share: Shares = 1

fn is_code(text: Str) -> Bool {
  not text.is_empty()
    and text[0] != ' '
    and text[text.size - 1] != ' '
    and text.bytes.all(byte => byte is ' '..='~' and byte is not 'a'..='z')
}

pub fn read_code(text: Str) -> Code? {
  // Two accounts are only taken for one if they differ in nothing but case and outer spaces.
  claim if result is some(code) { code.equals_no_case_ascii(text.trim()) }

  Code.of(text.trim().upper_ascii())
}

// They differ in nothing but what isn't a letter or a digit. A Code has no small letters.
pub spec fn looks_alike(one: Code, other: Code) -> Bool {
  one.bytes.filter(byte => byte is 'A'..='Z' | '0'..='9')
    == other.bytes.filter(byte => byte is 'A'..='Z' | '0'..='9')
}

pub fn letters_and_digits(symbol: Code) -> List<u8> {
  claim result == symbol.bytes.filter(byte => byte is 'A'..='Z' | '0'..='9')

  symbol.bytes.filter(byte => byte.is_letter() or byte.is_digit())
}

// The whole shares that these assignments move in one direction.
spec fn shares_under(assignments: [Assignment], right: Right) -> Int {
  assignments.sum(one => if one.series.right == right {
    one.contracts * one.contract_size
  } else {
    0
  })
}

pub spec fn Movement.follows_from(self, assignments: [Assignment]) -> Bool {
  calls = shares_under(assignments, :call) * 1_000_000
  puts = shares_under(assignments, :put) * 1_000_000
  @delivered.units == calls
    and @received.units == puts
    and @resulting.units == @prior.units - calls + puts
}

pub fn Assignment.shares(self) -> Shares {
  claim if succeeds { result.units == @contracts * @contract_size * 1_000_000 }
  claim fails == (@contracts * @contract_size * 1_000_000 > Int.max_value())

  whole = @contracts.checked_mul(@contract_size) else fail TooManyShares {}
  Shares.units(whole.checked_mul(one_share.units) else fail TooManyShares {})
}

pub spec fn is_too_large(prior: Int, assignments: [Assignment]) -> Bool {
  calls = shares_under(assignments, :call) * 1_000_000
  puts = shares_under(assignments, :put) * 1_000_000
  max(calls, puts) > Int.max_value()
    or not Int.min_value() <= prior - calls + puts <= Int.max_value()
}

// Adds up the assignments of one stock. A call delivers shares, and a put receives them.
pub fn move(prior: Shares, assignments: [Assignment]) -> Movement {
  claim if succeeds { result.prior == prior and result.follows_from(assignments) }
  claim fails == is_too_large(prior.units, assignments)

  // Nobody who holds enough shares to meet every call is told that they're short.
  claim if succeeds and prior.units >= shares_under(assignments, :call) * 1_000_000 {
    result.resulting >= 0
  }

  var delivered: Shares = 0, received: Shares = 0
  for assignment in assignments {
    edit total = match assignment.series.right {
      :call => delivered
      :put => received
    }

    total = total.checked_add(assignment.shares()) else fail TooManyShares {}
  }

  resulting = prior.checked_add(received - delivered) else fail TooManyShares {}
  Movement { prior, delivered, received, resulting }
}

pub fn Movement.is_newly_uncovered(self) -> Bool {
  claim result == (@prior.units >= 0 and @resulting.units < 0)

  @prior >= 0 and @resulting < 0
}
