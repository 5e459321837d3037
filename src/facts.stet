// What the cardholder has said.
import time { Date }
import ./rulebook { Money }

pub data Transaction { date: Date, amount: Money, merchant: Text }

// What has been taken down before the complaint.
pub data Opening { date: Date? = none, amount: Money? = none, merchant: Text? = none }

pub type Answer =
  | yes
  | no
  | choice(Text)  // The id of one of the menu's choices.
  | date(Date)
  | no_date  // There is no such date, as when no delivery date was promised.
  | unknown  // There is such a date, but the cardholder can't give it.

pub data Facts {
  transaction: Transaction,
  complaint: Text?,  // This is none unless it's one of the complaints in the issuer's file.
  answers: Map<Text, Answer> = Map(),  // These are keyed by question, in the order of asking.
}

// Names one of the facts.
pub type Fact = date | amount | merchant | complaint | answer(question: Text)

// Reads an amount above zero, such as 49 or 49.90. A comma could mean thousands or cents, the point
// in 1.500 could mean thousands, and an exponent is a slip of the finger, so they're all refused.
pub fn read_amount(typed: Str) -> Money? {
  if not typed.bytes.all(byte => byte.is_digit() or byte == '.') { return none }
  if typed.cut('.').1 is some(places) and places.size > Money.places { return none }
  amount = try Money.read(typed)
  if amount > 0 { amount } else { none }
}

pub fn read_date_answer(typed: Str) -> Answer? {
  if typed == "?" { :unknown } else { :date(try Date.parse(typed)) }
}

pub fn read_transaction_date(typed: Str, today: Date) -> Date? {
  date = try Date.parse(typed)
  if date <= today { date } else { none }
}
