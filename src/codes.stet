// Invitation codes, such as BKDF-MNPR, which are short enough to read out across a room.

// With no vowels, a code can't spell a word.
const alphabet = "BCDFGHJKLMNPQRSTVWXZ"

pub fn from_number(random: Int) -> Text {
  var letters = "", rest = random
  for _ in 0..8 {
    letters.push(alphabet[rest % alphabet.size])
    rest /= alphabet.size
  }

  tidy(letters)
}

// A code may be typed in either case, and with any spaces or hyphens, or come in its link.
pub fn tidy(typed: Str) -> Text {
  var code = ""
  for letter in without_link(typed.upper_ascii()).bytes {
    if letter is not 'A'..='Z' { continue }
    if code.size == 4 { code.push('-') }
    code.push(letter)
  }

  code
}

fn without_link(upper_case: Str) -> Text {
  rest = upper_case.cut_text("/JOIN/").1 else return upper_case
  rest.cut('/').0.cut('?').0.cut('#').0
}

expect from_number(0) == "BBBB-BBBB"
expect from_number(2 + 19 * 20.pow(7)) == "DBBB-BBBZ"
expect tidy(" bkdf mnpr ") == "BKDF-MNPR"
