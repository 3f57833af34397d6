// When two steps count as the same one.
import unicode
import ./machine { Idea }

// Two steps match if they have the same key. The page shows a line break or a tab as a space, so
// those count as spaces.
pub fn key(idea: Idea) -> Text {
  words = unicode.words(unicode.name_key(idea.text)).join(" ")
  unicode.split_suffix_where(words, char => char is ' ' | '.').0
}
