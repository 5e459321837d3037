import ./samples { date }

test "an amount is exact and above zero" {
  expect read_amount("49") == 49.00 and read_amount("49.9") == 49.90 and read_amount("0.01") == 0.01
  expect read_amount(each("", ".", "0", "-5", "12,50", "1e3", "1.005", "1.2.3", "$5")) is none
  expect read_amount("9".repeat(30)) is none
}

test "an amount is read as it's written, or refused if it has more places than cents" (
  whole: u32,
  are_zeros: [Bool; 6],
) {
  var digits = ""
  for is_zero in are_zeros[..each(0..=6)] {
    digits.add(if is_zero { "0" } else { "5" })
  }

  cents = Int(whole) * 100 + (digits.pad_end(2, '0').to_int() else panic("those are digits"))
  expected: Money? = if digits.size <= 2 and cents > 0 { Money.units(cents) } else { none }
  expect read_amount("{whole}.{digits}") == expected
}

test "a transaction is on a real day, and not in the future" {
  today = date("2026-03-20")
  expect read_transaction_date("2026-03-20", today) == today
  expect read_transaction_date(each("2026-03-21", "2026-02-29", "3/1/26", ""), today) is none
}
