// What the cardholder has said.
import time { Date }
import ./rulebook { Money }

pub data Transaction { date: Date, amount: Money, merchant: Text }

pub type Answer =
  | yes
  | no
  | choice(Text)  // The id of one of the menu's choices.
  | date(Date)
  | no_date  // There is no such date, as when no delivery date was promised.

pub data Facts {
  transaction: Transaction,
  complaint: Text?,  // This is none unless it's one of the complaints in the issuer's file.
  answers: Map<Text, Answer> = Map(),  // These are keyed by question, in the order of asking.
}
