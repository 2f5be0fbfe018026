// Draws the tree, in the notation of RFC 8340.
import printf
import ./effective { Field, Fields, Type }
import ./spelling { one_line }
import ./syntax { Statement }
import ./tree { Id, Node, Tree }

// The rows that share a parent, or that are at the top of one module.
data Siblings { last: Id, name_width: Int }

type Family = module(Text) | node(Id)

fn family(node: Node) -> Family {
  if node.parent is some(parent) { :node(parent) } else { :module(node.name.module) }
}

// Draws a line for each of these nodes, which are in depth-first order. Those in `fields` show
// their effective types.
pub fn draw(tree: Tree, ids: [Id], fields: Fields) -> Text {
  var families = Map<Family, Siblings>()
  for id in ids {
    edit siblings =
      families.get_or_insert(family(tree.nodes[id]), Siblings { last: id, name_width: 0 })
    siblings.last = id
    if type_text(tree.nodes[id]) is not none {
      siblings.name_width = max(siblings.name_width, marked_name(tree, id).size)
    }
  }

  var text = "", module = ""
  var indents = Map<Id?, Text>.of_pairs([(none, "  ")])
  for id in ids {
    node = tree.nodes[id]
    if node.parent is none and node.name.module != module {
      if not text.is_empty() { text += "\n" }
      module = node.name.module
      text += "module: {module}\n"
    }

    siblings = families.get(family(node)) else panic("every row was measured")
    indent = indents.get(node.parent) else panic("a parent is drawn before its children")
    text += "{indent}{printf.replace_control_chars(line(tree, id, siblings.name_width, fields))}\n"
    indents[id] = indent + if siblings.last == id { "   " } else { "|  " }
  }

  text
}

fn line(tree: Tree, id: Id, name_width: Int, fields: Fields) -> Text {
  node = tree.nodes[id]
  name = marked_name(tree, id)
  var text = "{status_mark(node)}--{flags(tree, id)}"
  if fields.get(id) is some(field) {
    text += "{name.pad_end(name_width)}   {field_text(field)}"
  } else {
    text += if type_text(node) is some(shown) {
      "{name.pad_end(name_width)}   {shown}"
    } else {
      name
    }

    if not node.keys().is_empty() { text += " [{node.keys().join(" ")}]" }
    text += defaults_text(node.details.all(:default))
  }

  if node.property(:when) is not none { text += " \{when}" }

  text
}

fn status_mark(node: Node) -> Text {
  match node.property(:status)?.argument else "current" {
    "deprecated" => "x"
    "obsolete" => "o"
    else => "+"
  }
}

fn flags(tree: Tree, id: Id) -> Text {
  match tree.nodes[id].kind {
    :case => ":"
    :rpc | :action => "-x "
    :notification => "-n "
    else => match tree.access(id) {
      :setting => "rw "
      :input => "-w "
      :state(_) | :output | :notification => "ro "
    }
  }
}

fn marked_name(tree: Tree, id: Id) -> Text {
  node = tree.nodes[id]
  name = tree.label(id)
  optional = if node.values(:mandatory).has("true") or tree.is_key(node) { "" } else { "?" }
  match node.kind {
    :case => "({name})"
    :choice => "({name}){optional}"
    :leaf | :anydata | :anyxml => "{name}{optional}"
    :list | :leaf_list => "{name}*"
    :container if node.property(:presence) is not none => "{name}!"
    else => name
  }
}

fn type_text(node: Node) -> Text? {
  if node.kind is :anydata | :anyxml { return "<{node.kind.text}>" }
  type_summary(try node.property(:type))
}

// A type's name, with the limits that a deviation most often narrows.
pub fn type_summary(written: Statement) -> Text {
  var text = copy written.argument
  for child in written.children {
    match child.keyword {
      :path => text = "-> {one_line(child.argument)}"
      :range => text += " ({one_line(child.argument)})"
      :length => text += " (length {one_line(child.argument)})"
      else => {}
    }
  }

  text
}

// A field's effective type, units and default.
pub fn field_text(field: Field) -> Text {
  units = if field.units is some(statement) { " [{one_line(statement.argument)}]" } else { "" }
  "{effective_text(field.type)}{units}{defaults_text(field.defaults)}"
}

fn effective_text(shown: Type) -> Text {
  var text = match shown.form {
    :plain => shown.name
    :leafref(path) => "-> {one_line(path)}"
    :union(members) => "union ({members.map(member => effective_text(member)).join(", ")})"
    :enumeration(values) | :bits(values) | :identityref(values) =>
      "{shown.name} ({values.listed.map(value => quoted(value)).join(", ")})"
  }

  if shown.range is some(range) { text += " ({range})" }
  if shown.length is some(length) { text += " (length {length})" }
  text
}

fn defaults_text(defaults: [Frozen<Statement>]) -> Text {
  if defaults.is_empty() { return "" }
  " = {defaults.map(default => quoted(default.argument)).join(", ")}"
}

// Quotes a value unless it's one plain word.
pub fn quoted(value: Str) -> Text {
  if not value.is_empty() and value.bytes.all(byte => byte > ' ' and byte != '"' and byte != ',') {
    return value
  }

  escaped =
    value.replace("\\", "\\\\").replace("\"", "\\\"").replace("\n", "\\n").replace("\t", "\\t")
  "\"{escaped}\""
}
