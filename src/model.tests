// A plain model of the expanded tree: a flat list of full paths, in the order that they're drawn.
// It's written from SPEC.md, NOTES.md and README.md, and uses none of the program's code.

pub table Kind | keyword: Str   | can_be_augmented: Bool = false {
  container    | "container"    | true
  list         | "list"         | true
  choice       | "choice"       | true
  case         | "case"         | true
  leaf         | "leaf"
  leaf_list    | "leaf-list"
  anydata      | "anydata"
  rpc          | "rpc"
  action       | "action"
  notification | "notification" | true
  input        | "input"        | true
  output       | "output"       | true
}

// In a grouping, paths are relative and have no modules.
pub data Step { name: Text, kind: Kind, module: Text = "" }

pub data Field {
  path: List<Step>,
  // The arguments of statements such as type and default.
  settings: Map<Text, Text> = Map(),
  // What rules out the field itself, in the words that an explanation uses.
  reasons: List<Text> = [],
  // The same, from the uses and augments that it's directly inside.
  handed_down: List<Text> = [],
  is_implied: Bool = false,
  is_key: Bool = false,
  // The rank of the file that added it beside its parent's own fields.
  added_by: Int? = none,
}

pub fn Field.step(self) -> Step { @path[@path.size - 1] }
pub fn Field.parent(self) -> List<Step> { copy @path[..@path.size - 1] }
fn Field.is_within(self, path: [Step]) -> Bool { @path.first_items(path.size) == path }

pub fn below(parent: [Step], fields: [Field]) -> List<Field> {
  fields.map(field => Field { ..field, path: parent + field.path })
}

pub fn owned_by(module: Str, fields: [Field]) -> List<Field> {
  fields.map(field => Field { ..field, path: field.path.map(step => Step { ..step, module }) })
}

// Puts new fields after their parent's own and those from earlier files, and before any others.
pub fn inserted(fields: [Field], parent: [Step], added: [Field], rank: Int) -> List<Field> {
  var at = (fields.find_where(field => field.path == parent) else -1) + 1
  while at < fields.size and fields[at].is_within(parent) {
    if fields[at].parent() == parent and fields[at].added_by is some(other) and other >= rank {
      break
    }

    at += 1
  }

  ranked =
    added.map(field => if field.path.size > 1 { field } else { Field { ..field, added_by: rank } })
  fields[..at] + below(parent, ranked) + fields[at..]
}

// Gives each of a choice's bare fields a case, which is then what its uses and augments hold.
pub fn in_cases(fields: [Field]) -> List<Field> {
  fields.flat_map(field => {
    if field.path[0].kind is :case { return [field] }
    case = Step { ..field.path[0], kind: :case }
    inside = below(
      [case],
      [Field { ..field, handed_down: if field.path.size > 1 { field.handed_down } else { [] } }],
    )
    if field.path.size > 1 { return inside }
    [Field { path: [case], handed_down: field.handed_down, is_implied: true }] + inside
  })
}

// Names can't repeat among siblings, or across the choices and cases around them.
pub fn has_clash(fields: [Field]) -> Bool {
  addresses = fields.map(field => {
    if field.step().kind is :case { return "case {full_path(field.path)}" }
    full_path(field.parent().filter(step => step.kind is not :choice | :case) + [field.step()])
  })

  Set.of(addresses).size < fields.size
}

// A step's module is named only where it differs from the step above.
fn label(path: [Step], at: Int) -> Text {
  step = path[at]
  if at > 0 and path[at - 1].module != step.module {
    "{step.module}:{step.name}"
  } else {
    step.name
  }
}

fn full_path(path: [Step]) -> Text {
  "/{path[0].module}:{List.filled_by(path.size, at => label(path, at)).join("/")}"
}

// Whether `asked` is this path, perhaps with some choices and cases left out.
pub fn fits(asked: [Step], path: [Step]) -> Bool {
  if asked.is_empty() or path.is_empty() { return asked.size == path.size }
  (asked[0].name == path[0].name
      and asked[0].module == path[0].module
      and fits(asked[1..], path[1..]))
    or (path[0].kind is :choice | :case and fits(asked, path[1..]))
}

// Rules out the highest field on each path that belongs to a module that's only imported.
pub fn with_imports(fields: [Field], import_only: [Text]) -> List<Field> {
  fields.map(field => {
    if field.path.find_where(step => import_only.has(step.module)) != field.path.size - 1 {
      return field
    }

    reason = "belongs to {field.step().module}, which is only imported"
    Field { ..field, reasons: field.reasons + [reason] }
  })
}

// Everything that rules out the field or one of its ancestors.
fn causes(fields: [Field], field: Field) -> List<Text> {
  fields.filter(above => field.is_within(above.path)).flat_map(above => {
    who = if above.path == field.path { "it" } else { "its ancestor {full_path(above.path)}" }
    (above.reasons + above.handed_down).map(reason => "because {who} {reason}")
  })
}

// The heading of the field's explanation, and the causes that it gives.
pub fn verdict(fields: [Field], field: Field) -> List<Text> {
  found = causes(fields, field)
  ["{full_path(field.path)} is {if found.is_empty() { "present" } else { "absent" }}"]
    + found.sorted()
}

fn shown(fields: [Field]) -> List<Field> {
  present = fields.filter(field => causes(fields, field).is_empty())
  present.filter(
    field => not field.is_implied or present.any(other => other.parent() == field.path)
  )
}

pub fn shown_paths(fields: [Field]) -> Set<Text> {
  Set.of(shown(fields).map(field => full_path(field.path)))
}

pub fn warnings(fields: [Field]) -> List<Text> {
  visible = shown(fields)
  dangling_names(visible) + empty_choices(visible)
}

// Each mandatory choice that the tree shows with nothing but cases and choices in it.
fn empty_choices(visible: [Field]) -> List<Text> {
  visible
    .filter(field => field.step().kind is :choice and field.settings.get("mandatory") == "true")
    .filter(
      choice => visible.all(
        field => field.step().kind is :choice | :case or not field.is_within(choice.path)
      )
    )
    .map(choice => "{full_path(choice.path)} is mandatory, but none of its fields is present")
}

// Each key and each default case that the tree names, but doesn't show.
fn dangling_names(visible: [Field]) -> List<Text> {
  visible.filter_map(field => {
    keyword = if field.step().kind is :choice { "default" } else { "key" }
    name = try field.settings.get(keyword)
    if visible.any(
      other => other.parent() == field.path
        and other.step().name == name
        and other.step().module == field.step().module
    ) {
      return none
    }

    "{full_path(field.path)} is present, but its {keyword} {name} isn't"
  })
}

pub fn tree(fields: [Field]) -> Text {
  shown(fields)
    .group_by(field => field.path[0].module)
    .map((module, own) => "module: {module}\n{rows(own, [], "  ", "rw")}")
    .join("\n")
}

// Draws `fields`, which are all below `parent` and inherit its access.
fn rows(fields: [Field], parent: [Step], indent: Str, inherited: Str) -> Text {
  children = fields.filter(field => field.path.size == parent.size + 1)
  width =
    children.filter(child => type_of(child) is not none).map(child => marked(child).size).max()
  var text = ""
  for index, child in children {
    access = access_of(child, inherited)
    text += "{indent}+--{flags(child.step().kind, access)}{description(child, width else 0)}\n"
    inside = fields.filter(field => field.is_within(child.path) and field.path != child.path)
    deeper = indent + if index + 1 < children.size { "|  " } else { "   " }
    text += rows(inside, child.path, deeper, access)
  }

  text
}

fn access_of(field: Field, inherited: Str) -> Text {
  if field.parent().any(step => step.kind is :input | :output | :notification) { return inherited }
  match field.step().kind {
    :input => "-w"
    :output | :notification => "ro"
    else => if field.settings.get("config") == "false" { "ro" } else { inherited }
  }
}

fn flags(kind: Kind, access: Str) -> Text {
  match kind {
    :case => ":"
    :rpc | :action => "-x "
    :notification => "-n "
    else => "{access} "
  }
}

fn marked(field: Field) -> Text {
  name = label(field.path, field.path.size - 1)
  optional = if field.is_key or field.settings.get("mandatory") == "true" { "" } else { "?" }
  match field.step().kind {
    :container => if field.settings.has("presence") { "{name}!" } else { name }
    :list | :leaf_list => "{name}*"
    :choice => "({name}){optional}"
    :case => "({name})"
    :leaf | :anydata => "{name}{optional}"
    :rpc | :action | :notification | :input | :output => name
  }
}

fn type_of(field: Field) -> Text? {
  if field.step().kind is :anydata { "<anydata>" } else { field.settings.get("type") }
}

fn description(field: Field, width: Int) -> Text {
  var text = marked(field)
  if type_of(field) is some(name) { text = "{text.pad_end(width)}   {name}" }
  if field.settings.get("key") is some(name) { text += " [{name}]" }
  if field.settings.get("default") is some(value) { text += " = {value}" }
  text
}
