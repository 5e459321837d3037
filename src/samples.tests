// What the tests of several modules share.
import ./rulebook { Rulebook }

const codes_file: [u8] = embed "../codes.json"

pub fn codes_text() -> Text { codes_file.utf8() else panic("codes.json is UTF-8") }

pub fn book() -> Rulebook {
  rulebook.parse(codes_text()) catch _ { panic("codes.json is valid") }
}
