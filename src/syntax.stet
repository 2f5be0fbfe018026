// Reads the text of a YANG file into nested statements (RFC 7950, section 6).
import scan
import ./keywords { Keyword }
import ./spelling { split_prefix }

// Where something was written. The offset tells apart two statements on one line. An option of the
// command may stand in for the file, with no line.
pub data Place { file: Frozen<Text>, line: Int?, offset: Int = 0 }

pub Place is Shown {
  fn text(self) -> Text {
    if @line is some(line) { "{@file}:{line}" } else { "{@file}" }
  }
}

// Something that's wrong in the input. It's either a mistake, which stops the run, or a warning.
pub data Problem { place: Place, message: Text }

pub Problem is Shown {
  fn text(self) -> Text { "{@place}: {@message}" }
}

pub data Statement {
  keyword: Keyword,
  argument: Text,
  place: Place,
  children: List<Frozen<Statement>>,
}

pub fn Statement.child(self, keyword: Keyword) -> read Frozen<Statement>? {
  @children.first_where(child => child.keyword == keyword)
}

pub fn Statement.all(self, keyword: Keyword) -> List<Frozen<Statement>> {
  @children.filter(child => child.keyword == keyword)
}

pub fn Statement.problem(self, message: Str) -> Problem { Problem { place: @place, message } }

const blank = ascii_set(" \t\r\n")
const word_end = ascii_set(" \t\r\n;\{}\"'")
const argument_end_in_1_0 = ascii_set(" \t\r\n;\{}")  // Only YANG 1.1 forbids quotes inside one.
const quote_or_escape = ascii_set("\"\\")
const tab_width = 8

// A statement such as `vendor:hint`, which was left out of the module with all that it holds.
pub data Extension { prefix: Text, name: Text, place: Place }

pub data Parsed { root: Frozen<Statement>, extensions: List<Extension> }

type Parser {
  input: scan.Scanner,
  lines: scan.LineIndex,
  file: Frozen<Text>,
  extensions: List<Extension> = [],
  argument_end: AsciiSet = argument_end_in_1_0,
}

// Reads the one module or submodule that a file holds.
pub fn parse(file: Str, text: Str) -> Parsed {
  var parser = Parser {
    input: scan.new(text.trim_prefix("\u{feff}")),
    lines: scan.LineIndex.new(text.trim_prefix("\u{feff}")),
    file: Frozen.of("{file}"),
  }

  parser.skip_blanks()
  start = parser.place()
  if not parser.input.rest.starts_with("module")
      and not parser.input.rest.starts_with("submodule") {
    fail parser.problem("expected a module or a submodule")
  }

  found = parser.statement() catch TooDeep {
    fail parser.problem("statements are nested too deeply")
  }

  root = found else fail Problem { place: start, message: "expected a module or a submodule" }
  parser.skip_blanks()
  if not parser.input.is_at_end() { fail parser.problem("unexpected text after the module") }

  Parsed { root, extensions: parser.extensions }
}

fn Parser.place(self) -> Place {
  offset = @input.offset()
  Place { file: @file, line: @lines.line_at(offset), offset }
}

fn Parser.problem(self, message: Str) -> Problem { Problem { place: @place(), message } }

// Returns none for an extension, whose contents can be anything.
fn Parser.statement(edit self, is_in_extension: Bool = false) -> Frozen<Statement>? {
  max_depth 1000

  place = @place()
  word = @word(word_end)
  if word.is_empty() { fail @problem("expected a statement") }

  var is_skipped = is_in_extension
  if not is_in_extension and as_extension(word, place) is some(extension) {
    @extensions.push(extension)
    is_skipped = true
  }

  known = keywords.find(word)
  if known is none and not is_skipped {
    fail Problem { place, message: "unknown statement {word}" }
  }

  argument = @argument()
  var children = List<Frozen<Statement>>()
  if @input.eat("\{") {
    loop {
      @skip_blanks()
      if @input.eat("}") { break }
      if @input.is_at_end() {
        fail Problem { place, message: "this {word} has no closing brace" }
      }

      if @statement(is_skipped) is some(child) { children.push(child) }
    }
  } else if not @input.eat(";") {
    fail Problem { place, message: "expected ; or \{ to end this {word}" }
  }

  if is_skipped { return none }

  keyword = try known
  if keyword.form.unmet_by(argument) is some(wanted) {
    fail Problem { place, message: "{word} takes {wanted}" }
  }

  if keyword is :yang_version and argument == "1.1" { @argument_end = word_end }

  statement = Statement { keyword, argument: argument else "", place, children }
  statement.check_children()
  Frozen.of(statement)
}

// A misplaced statement is refused, because ignoring it could leave a wrong tree.
fn Statement.check_children(self) {
  var seen = Set<Keyword>()
  for child in @children {
    if not @keyword.may_hold(child.keyword) {
      fail child.problem("{child.keyword.text} isn't allowed in {@keyword.text}")
    }

    if @keyword is :deviate and not keywords.may_deviate(@argument, child.keyword) {
      fail child.problem("{child.keyword.text} isn't allowed in deviate {@argument}")
    }

    if seen.has(child.keyword) and not @keyword.may_hold_several(child.keyword) {
      fail child.problem("this {@keyword.text} has more than one {child.keyword.text}")
    }

    seen.add(child.keyword)
  }

  if keywords.required_child(@keyword) is some(required) and not seen.has(required) {
    fail @problem("this {@keyword.text} has no {required.text}")
  }
}

fn as_extension(word: Str, place: Place) -> Extension? {
  (some(prefix), name) = split_prefix(word) else return none
  if not keywords.is_identifier(prefix) or not keywords.is_identifier(name) { return none }
  Extension { prefix, name, place }
}

fn Parser.skip_blanks(edit self) {
  loop {
    @input.skip_while(blank)
    if @input.eat("//") {
      _ = @input.eat_until('\n')
    } else if @input.rest.starts_with("/*") {
      place = @place()
      _ = @input.eat("/*")
      _ = @input.eat_until_text("*/")
      if not @input.eat("*/") { fail Problem { place, message: "this comment never ends" } }
    } else {
      return
    }
  }
}

// Reads a keyword or an unquoted argument, which a comment may follow with no space.
fn Parser.word(edit self, ends: AsciiSet) -> Text {
  rest = @input.rest
  var end = 0
  while end < rest.size and not ends.has(rest[end]) {
    if rest[end] == '/' and rest.get(end + 1) is some('/' | '*') { break }
    end += 1
  }

  word = rest.first_bytes(end)
  _ = @input.eat(word)
  word
}

// Reads the argument, if there is one, and the blanks around it. Quoted parts are joined by `+`.
fn Parser.argument(edit self) -> Text? {
  @skip_blanks()
  var text = @quoted() else {
    word = @word(@argument_end)
    @skip_blanks()
    return if word.is_empty() { none } else { word }
  }

  @skip_blanks()
  while @input.eat("+") {
    @skip_blanks()
    text += @quoted() else fail @problem("expected a quoted string after +")
    @skip_blanks()
  }

  text
}

fn Parser.quoted(edit self) -> Text? {
  unclosed = @problem("this string has no closing quote")
  if @input.eat("'") {
    text = @input.eat_until('\'')
    if not @input.eat("'") { fail unclosed }
    return text
  }

  if not @input.eat("\"") { return none }

  start = @input.offset()
  loop {
    _ = @input.eat_until_one_of(quote_or_escape)
    if not @input.eat("\\") { break }
    _ = @input.next()
  }

  raw = @input.text_since(start)
  if not @input.eat("\"") { fail unclosed }
  if not raw.has('\n') { return unescape(raw) }

  (earlier, last_line) = @input.text[..start].cut_last('\n')
  unescape(unindent(raw, width(last_line else earlier)))
}

fn width(text: Str) -> Int { text.char_count() + (tab_width - 1) * text.count("\t") }

// Removes what only lays out a double-quoted string: the blanks before each line break, and the
// indentation after it, as far as the column of the opening quote.
fn unindent(raw: Str, columns: Int) -> Text {
  lines = raw.split('\n').list()
  var text = ""
  for index, line in lines {
    kept = if index + 1 < lines.size { line.trim_end() } else { line }
    if index == 0 {
      text += kept
      continue
    }

    words = kept.trim_start()
    indent = width(kept[..kept.size - words.size])
    text += "\n{" ".repeat(max(indent - columns, 0))}{words}"
  }

  text
}

// An unknown escape keeps its backslash, since YANG 1.0 patterns rely on that.
fn unescape(raw: Str) -> Text {
  var input = scan.new(raw), text = ""
  loop {
    text += input.eat_until('\\')
    if not input.eat("\\") { return text }

    if input.eat("n") {
      text += "\n"
    } else if input.eat("t") {
      text += "\t"
    } else if input.eat("\"") {
      text += "\""
    } else {
      _ = input.eat("\\")
      text += "\\"
    }
  }
}
