const day = time.Date { year: 2027, month: 1, day: 6 }

// The logs keep these ids. If they changed, a rerun after an upgrade would report every account
// that had been told.
expect of_text(day, "abc") == "2027-01-06-ba7816bf8f01cfea414140de"

test "an id that the program makes is well-formed" (text: Text) {
  expect is_well_formed(of_text(day, text))
}

expect is_well_formed("{day}{sample_ending}")
