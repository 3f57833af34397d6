// When two steps, or two names, count as the same one.
import unicode
import ../share/invisible { is_invisible }
import ./machine { Idea }

// Two steps match if they have the same key. It's that of their text, less any final full stops.
pub fn step_key(idea: Idea) -> Text {
  unicode.split_suffix_where(text_key(idea.text), char => char is ' ' | '.').0
}

// What's left of any text, without the ways in which the same words can be typed differently. Two
// names match if they have the same one. The page shows a line break or a tab as a space, so those
// count as spaces.
pub fn text_key(text: Str) -> Text {
  // This comes first, since an invisible character could part a letter from its accent.
  plain = with_plain_signs(text)
  unicode.words(with_one_i(unicode.name_key(plain))).join(" ")
}

fn with_plain_signs(text: Str) -> Text {
  var plain = ""
  for char in text.chars {
    match char {
      '‘' | '’' => plain.push('\'')
      '“' | '”' => plain.push('"')
      '…' => plain.add("...")
      _ if is_invisible(char) => {}
      else => plain.push_char(char)
    }
  }

  plain
}

// Turkish pairs I with ı, and İ with i. In lower case İ is an i and a combining dot, which may come
// after another accent.
fn with_one_i(lower_case: Str) -> Text {
  var plain = "", is_on_i = false
  for char in unicode.nfd(lower_case).chars {
    if unicode.mark_category(char) is none { is_on_i = char is 'i' | 'ı' }
    if is_on_i and char == '\u{307}' { continue }
    plain.push_char(if char == 'ı' { 'i' } else { char })
  }

  plain
}
