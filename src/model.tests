// A plain model of the expanded tree: a flat list of full paths, in the order that they're drawn.
// It's written from SPEC.md, NOTES.md and README.md, and uses none of the program's code.

pub table Kind | keyword: Str {
  container    | "container"
  leaf         | "leaf"
}

// In a grouping, paths are relative and have no modules.
pub data Step { name: Text, kind: Kind, module: Text = "" }

pub data Field {
  path: List<Step>,
  // The arguments of statements such as type and default.
  settings: Map<Text, Text> = Map(),
  // What rules out the field itself, in the words that an explanation uses.
  reasons: List<Text> = [],
  // The rank of the file that added it beside its parent's own fields.
  added_by: Int? = none,
}

pub fn Field.step(self) -> Step { @path[@path.size - 1] }
pub fn Field.parent(self) -> List<Step> { copy @path[..@path.size - 1] }
fn Field.is_within(self, path: [Step]) -> Bool { @path.first_items(path.size) == path }

pub fn below(parent: [Step], fields: [Field]) -> List<Field> {
  fields.map(field => Field { ..field, path: parent + field.path })
}

pub fn owned_by(module: Str, fields: [Field]) -> List<Field> {
  fields.map(field => Field { ..field, path: field.path.map(step => Step { ..step, module }) })
}

// Puts new fields after their parent's own and those from earlier files, and before any others.
pub fn inserted(fields: [Field], parent: [Step], added: [Field], rank: Int) -> List<Field> {
  var at = (fields.find_where(field => field.path == parent) else -1) + 1
  while at < fields.size and fields[at].is_within(parent) {
    if fields[at].parent() == parent and fields[at].added_by is some(other) and other >= rank {
      break
    }

    at += 1
  }

  ranked =
    added.map(field => if field.path.size > 1 { field } else { Field { ..field, added_by: rank } })
  fields[..at] + below(parent, ranked) + fields[at..]
}

pub fn has_clash(fields: [Field]) -> Bool {
  Set.of(fields.map(field => full_path(field.path))).size < fields.size
}

// A step's module is named only where it differs from the step above.
fn label(path: [Step], at: Int) -> Text {
  step = path[at]
  if at > 0 and path[at - 1].module != step.module {
    "{step.module}:{step.name}"
  } else {
    step.name
  }
}

fn full_path(path: [Step]) -> Text {
  "/{path[0].module}:{List.filled_by(path.size, at => label(path, at)).join("/")}"
}

// Everything that rules out the field or one of its ancestors.
fn causes(fields: [Field], field: Field) -> List<Text> {
  fields
    .filter(above => not above.reasons.is_empty() and field.is_within(above.path))
    .flat_map(above => {
      who = if above.path == field.path { "it" } else { "its ancestor {full_path(above.path)}" }
      above.reasons.map(reason => "because {who} {reason}")
    })
}

// The heading of the field's explanation, and the causes that it gives.
pub fn verdict(fields: [Field], field: Field) -> List<Text> {
  found = causes(fields, field)
  ["{full_path(field.path)} is {if found.is_empty() { "present" } else { "absent" }}"]
    + found.sorted()
}

fn shown(fields: [Field]) -> List<Field> {
  fields.filter(field => causes(fields, field).is_empty())
}

pub fn tree(fields: [Field]) -> Text {
  shown(fields)
    .group_by(field => field.path[0].module)
    .map((module, own) => "module: {module}\n{rows(own, [], "  ")}")
    .join("\n")
}

// Draws `fields`, which are all below `parent`.
fn rows(fields: [Field], parent: [Step], indent: Str) -> Text {
  children = fields.filter(field => field.path.size == parent.size + 1)
  width =
    children.filter(child => child.settings.has("type")).map(child => marked(child).size).max()
  var text = ""
  for index, child in children {
    text += "{indent}+--rw {description(child, width else 0)}\n"
    inside = fields.filter(field => field.is_within(child.path) and field.path != child.path)
    text += rows(inside, child.path, indent + if index + 1 < children.size { "|  " } else { "   " })
  }

  text
}

fn marked(field: Field) -> Text {
  name = label(field.path, field.path.size - 1)
  match field.step().kind {
    :container => name
    :leaf => "{name}?"
  }
}

fn description(field: Field, width: Int) -> Text {
  var text = marked(field)
  if field.settings.get("type") is some(name) { text = "{text.pad_end(width)}   {name}" }
  if field.settings.get("default") is some(value) { text += " = {value}" }
  text
}
