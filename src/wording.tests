import smtp
import time

test position {
  -1234.5   => "-1,234.5 (short)"
  -0.5      => "-0.5 (short)"
  -0.000001 => "-0.000001 (short)"
  0         => "0"
  0.000001  => "0.000001"
  1000      => "1,000"
}

expect position(Shares.units(Int.min_value())) == "-9,223,372,036,854.775808 (short)"

const date = time.Date { year: 2027, month: 1, day: 6 }

// Each right stands for one contract of one share.
fn stock_after(symbol: stock.Code, prior: Shares, rights: [stock.Right]) -> Stock {
  assignments = rights.map(right => Assignment {
    series: stock.Series { symbol, expiry: date, right, strike: 0.125 },
    contracts: 1,
    contract_size: 1,
  })

  Stock { symbol, assignments, movement: stock.move(prior, assignments) }
}

test "every stock that went short is flagged, however slightly, and no other" {
  stocks = [
    stock_after("HALF", 0.5, [:call]),
    stock_after("WAS", -0.5, [:call]),
    stock_after("BOTH", 0, [:call, :call, :put]),
  ]
  address = smtp.Address.parse("a@x.test") else panic("it's valid")
  expect body(Notice { date, account: "A1", address, stocks }) == """
    NEWLY UNCOVERED SHORT STOCK
      HALF: now -0.5 (short)
      BOTH: now -1 (short)

    Account A1 was assigned these options on trading day 2027-01-06.

    HALF
      Assigned: HALF 2027-01-06 0.125 call, 1 contract of 1 share
      Prior position: 0.5
      Shares delivered: 1
      Resulting position: -0.5 (short)

    WAS
      Assigned: WAS 2027-01-06 0.125 call, 1 contract of 1 share
      Prior position: -0.5 (short)
      Shares delivered: 1
      Resulting position: -1.5 (short)

    BOTH
      Assigned: BOTH 2027-01-06 0.125 call, 1 contract of 1 share
      Assigned: BOTH 2027-01-06 0.125 call, 1 contract of 1 share
      Assigned: BOTH 2027-01-06 0.125 put, 1 contract of 1 share
      Prior position: 0
      Shares delivered: 2
      Shares received: 1
      Resulting position: -1 (short)

    """
}
