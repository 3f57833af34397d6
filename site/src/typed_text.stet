// Shows what people have typed, which may run from right to left, among the page's own words.

// A name, a step or a title. It runs in its own direction, and can't reorder what's around it.
pub view Typed(text: Str) { <bdi>{contained(text)}</bdi> }

// Joins names as a sentence would.
pub view Names(names: List<Text>, before_last: Str = " and ") {
  for i, name in names key i {
    if i > 0 {
      {if i + 1 < names.size { ", " } else { before_last }}
    }
    <Typed text={name}/>
  }
}

// Does what `Typed` does where there can be no markup. Some title bars draw the marks that this
// adds, so text that doesn't need them gets none.
pub fn set_apart(text: Str) -> Text {
  for char in text.chars {
    if may_run_leftward(char) { return "\u{2068}{contained(text)}\u{2069}" }
  }

  text
}

// These are the blocks that Unicode keeps for right-to-left scripts, and the marks of direction.
fn may_run_leftward(char: Char) -> Bool {
  char is '\u{590}'..='\u{8ff}' | '\u{fb1d}'..='\u{fdff}' | '\u{fe70}'..='\u{fefc}'
    or char is '\u{10800}'..='\u{10fff}' | '\u{1e800}'..='\u{1efff}'
    or char is '\u{200f}' | '\u{202a}'..='\u{202e}' | '\u{2066}'..='\u{2069}'
}

// Text could break out of a <bdi> with isolating marks of its own, or by ending the paragraph.
fn contained(text: Str) -> Text {
  var shown = ""
  for char in text.chars {
    match char {
      '\u{2066}'..='\u{2069}' => {}
      '\u{1c}'..='\u{1e}' | '\u{85}' | '\u{2029}' => shown.push(' ')
      else => shown.push_char(char)
    }
  }

  shown
}

expect set_apart("Zoë") == "Zoë"
expect set_apart("\u{2069}דנה") == "\u{2068}דנה\u{2069}"
