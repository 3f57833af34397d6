// Characters that draw nothing, though they aren't spaces.
import unicode

pub fn is_invisible(char: Char) -> Bool {
  is_control = char is '\u{0}'..='\u{1f}' | '\u{7f}'..='\u{9f}'
  unicode.is_default_ignorable(char) or (is_control and not char.is_space())
}

pub fn looks_blank(text: Str) -> Bool {
  for char in text.chars {
    if not char.is_space() and not is_invisible(char) { return false }
  }

  true
}
