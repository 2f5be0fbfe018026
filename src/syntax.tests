fn description_of(argument: Str) -> Text {
  root = parse("m.yang", "module m \{ prefix m;\ndescription {argument}; }").root
  root.child(:description)?.argument else panic("the sample has a description")
}

fn problem_in(text: Str) -> Text {
  _ = parse("m.yang", text) catch problem { return "{problem}" }
  "no problem"
}

test "statements nest, and each knows its line" {
  root =
    parse("m.yang", "\u{feff}// A model\r\nmodule m \{\r\n prefix m;\r\n container c\{}\r\n}").root
  expect root.keyword == :module and root.argument == "m"
  expect root.children.map(child => "{child.place} {child.keyword.text} {child.argument}")
    == ["m.yang:3 prefix m", "m.yang:4 container c"]
}

test "an argument may be unquoted, quoted or joined" {
  expect description_of("/a:b/c") == "/a:b/c"
  expect description_of("word/* note */") == "word"
  expect description_of("word// note\n") == "word"
  expect description_of(`'a\n "b" // c'`) == `a\n "b" // c`
  expect description_of(`"a\n\t\"\\n\d;}"`) == "a\n\t\"\\n\\d;}"
  expect description_of(`"é" + /* and */ 'b'+"c"`) == "ébc"
  expect description_of(`""`) == ""
}

test "an unquoted argument may have quotes inside it, except in YANG 1.1" {
  must = "anyxml x \{ must ../mode='tdd'; }"
  expect problem_with(each("", "yang-version 1;") + must) == "no problem"
  expect problem_with("yang-version 1.1; {must}") == "m.yang:2: expected ; or \{ to end this must"
}

// The characters that mean something to the parser, and two that don't.
const alphabet = "aé'\"\\/*+;\{} \t\n"

type Picks = List<u8> where it.size <= 6

// Each way that RFC 6020, section 6.1.3, allows this text to be written.
fn spellings(text: Str) -> List<Text> {
  escaped =
    text.replace("\\", "\\\\").replace("\"", "\\\"").replace("\n", "\\n").replace("\t", "\\t")
  var ways: List<Text> = ["\"{escaped}\"", "'' + \"{escaped}\""]
  if not text.contains("'") { ways.push("'{text}'") }

  needs_quotes = text.get(0) is none | some('\'' | '"')
    or [" ", "\t", "\n", ";", "\{", "}", "//", "/*", "*/"].any(mark => text.contains(mark))
  if not needs_quotes { ways.push(text) }
  ways
}

test "any text is read back, in each way that it may be written" (picks: Picks) {
  characters = alphabet.char_list()
  text = picks.map(pick => "{characters[Int(pick) % characters.size]}").join("")
  for spelling in spellings(text) { expect description_of(spelling) == text }
}

test "a double-quoted string loses its layout" {
  expect description_of("\"one  \r\n             two\n               three\n  four \"")
    == "one\ntwo\n  three\nfour "
  expect description_of("\"one\n\t\ttwo\"") == "one\n   two"
}

test "an extension is skipped with all that it holds" {
  root = parse("m.yang", "module m \{ prefix m; x:note 'a' \{ leaf b; odd; } x:flag; }").root
  expect root.children.size == 1
}

test "a syntax error names its line" {
  expect problem_in("") == "m.yang:1: expected a module or a submodule"
  expect problem_in("\ncontainer c;") == "m.yang:2: expected a module or a submodule"
  expect problem_in("module:x m;") == "m.yang:1: expected a module or a submodule"
  expect problem_in("module m \{\n contaner c; }") == "m.yang:2: unknown statement contaner"
  expect problem_in("module m \{\n prefix m }") == "m.yang:2: expected ; or \{ to end this prefix"
  expect problem_in("module m \{\n container c \{")
    == "m.yang:2: this container has no closing brace"
  expect problem_in("module m \{\n ; }") == "m.yang:2: expected a statement"
  expect problem_in("module m \{\n contact \"a\\") == "m.yang:2: this string has no closing quote"
  expect problem_in("module m \{\n contact 'a;\n}") == "m.yang:2: this string has no closing quote"
  expect problem_in("module m \{ contact 'a' + b; }")
    == "m.yang:1: expected a quoted string after +"
  expect problem_in("module m \{\n /*/ }") == "m.yang:2: this comment never ends"
  expect problem_in("module m \{ prefix m; }\n}") == "m.yang:2: unexpected text after the module"
  expect problem_in("module m \{" + "container c \{".repeat(2000))
    == "m.yang:1: statements are nested too deeply"
}

fn problem_with(body: Str) -> Text { problem_in("module m \{ prefix m;\n{body} }") }

test "an argument has to suit its keyword" {
  expect problem_with("container;") == "m.yang:2: container takes an argument"
  expect problem_with("container 'a b';") == "m.yang:2: container takes a name"
  expect problem_with("rpc r \{ input i; }") == "m.yang:2: input takes no argument"
  expect problem_with("container c \{ config no; }") == "m.yang:2: config takes true or false"
  expect problem_with("list l \{ min-elements -1; }")
    == "m.yang:2: min-elements takes a whole number"
  expect problem_with("list l \{ max-elements ''; }")
    == "m.yang:2: max-elements takes a whole number or unbounded"
  expect problem_with("list l \{ min-elements 0; max-elements unbounded; }") == "no problem"
}

test "a misspelled status isn't taken for current" {
  expect problem_with("container c \{ status obselete; }")
    == "m.yang:2: status takes current, deprecated or obsolete"
}

test "a misplaced, repeated or missing statement is refused" {
  expect problem_with("grouping g \{ if-feature f; }")
    == "m.yang:2: if-feature isn't allowed in grouping"
  expect problem_with("leaf a \{ type x; anyxml b; }") == "m.yang:2: anyxml isn't allowed in leaf"
  expect problem_with("leaf a \{ type x; type y; }") == "m.yang:2: this leaf has more than one type"
  expect problem_with("leaf a \{ type x; default 1; default 2; }")
    == "m.yang:2: this leaf has more than one default"
  expect problem_with("leaf a;") == "m.yang:2: this leaf has no type"
  expect problem_with("import a;") == "m.yang:2: this import has no prefix"
  expect problem_with("leaf-list a \{ type union \{ type x; type y; } default 1; default 2; }")
    == "no problem"
}

test "the statements that don't shape the tree are accepted where vendors write them" {
  body = `
    include s { revision-date 2024-01-01; }
    revision 2024-01-01 { description "First."; reference "TS 28.541"; }
    extension hint { argument text { yin-element true; } status current; }
    identity nr { base radio; if-feature f; }
    typedef gain { type decimal64 { fraction-digits 1; range 0..9 { error-message high; } } units dB; }
    typedef mode { type enumeration { enum tdd { value 1; if-feature f; } } default tdd; }
    typedef flags { type bits { bit on { position 0; } } }
    typedef kind { type identityref { base radio; } }
    typedef name { type string { pattern "x.*" { modifier invert-match; error-app-tag x; } } }
    rpc r { input { must a { description b; } typedef t { type u; } } }
    notification n { must a; anyxml x { when a { reference b; } } }
    `
  expect problem_with(body) == "no problem"
  expect problem_with("contact a \{ description b; }")
    == "m.yang:2: description isn't allowed in contact"
}
