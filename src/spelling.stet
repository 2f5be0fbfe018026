// How names and blanks are written in a statement's argument.

// Splits `prefix:name`, or a `name` that has no prefix.
pub fn split_prefix(word: Str) -> (Str?, Str) {
  (prefix, some(name)) = word.cut(':') else return (none, word)
  (prefix, name)
}

pub fn one_line(text: Str) -> Text { text.words().list().join(" ") }

pub fn without_blanks(text: Str) -> Text { text.words().list().join("") }
