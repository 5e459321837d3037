// What the tests of several modules share.
import time { Date }
import ./facts { Answer, Facts, Transaction }
import ./rulebook { Code, Rulebook }

const codes_file: [u8] = embed "../codes.json"

pub fn codes_text() -> Text { codes_file.utf8() else panic("codes.json is UTF-8") }

pub fn book() -> Rulebook {
  rulebook.parse(codes_text()) catch _ { panic("codes.json is valid") }
}

pub fn code(name: Str) -> Code {
  book().codes.first_where(code => code.code == name) else panic("codes.json has that code")
}

pub fn date(text: Str) -> Date { Date.parse(text) else panic("that's a date") }

// A lamp that was charged on 1 February 2026.
pub fn lamp(complaint: Str, answers: [(Text, Answer)]) -> Facts {
  Facts {
    transaction: Transaction { date: date("2026-02-01"), amount: 49.90, merchant: "Lamp Shop" },
    complaint,
    answers: Map.of_pairs(answers),
  }
}
