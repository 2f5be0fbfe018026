// Says where a field came from, and why a device has it or doesn't.
import printf
import ./conditions { Condition }
import ./effective { Field, Fields }
import ./features { Features }
import ./lookup { Query, Step }
import ./modules { Modules, Name }
import ./outline { quoted }
import ./presence { Profile }
import ./spelling { one_line }
import ./syntax { Place, Statement }
import ./tree { Change, Id, Node, Tree }
import ./values { Reason }

// Explains one node that the modules define. `is_shown` says whether the tree shows it.
pub fn node(
  tree: Tree,
  id: Id,
  device: Features,
  profile: Profile,
  is_shown: Bool,
  fields: Fields,
) -> Text {
  // Each deviation that was set aside has its line, whether the node is present or absent.
  claim before paragraph(_, written) {
    every deviation in tree.nodes[id].details.set_aside { written.has(set_aside_line(deviation)) }
  }

  blockers = presence.blockers(tree, id, profile)
  subject = tree.nodes[id]
  highest_imported =
    blockers.first_where(blocker => profile.import_only.has(tree.nodes[blocker].name.module))
  var lines =
    blockers.flat_map(blocker => reasons(tree, id, blocker, device, highest_imported == blocker))
  if blockers.is_empty() and not is_shown {
    lines.push("left out of the tree, because it's only implied and holds nothing")
  }

  lines += origin(subject)
  if blockers.is_empty() { lines += conditions_met(tree, id) + properties(tree, id) }
  lines += subject.details.changes.map(change => change_line(change))
  lines += set_aside(tree, id).map(deviation => set_aside_line(deviation))
  if fields.get(id) is some(field) { lines += accepted(field) }

  paragraph("{tree.path(id)} is {if blockers.is_empty() { "present" } else { "absent" }}", lines)
}

fn paragraph(heading: Str, lines: [Text]) -> Text {
  ([heading] + lines.map(line => "  {line}"))
    .map(line => printf.replace_control_chars(line) + "\n")
    .join("")
}

// Lists what rules out `blocker`, which is the node `id` or one of its ancestors.
fn reasons(
  tree: Tree,
  id: Id,
  blocker: Id,
  device: Features,
  is_highest_imported: Bool,
) -> List<Text> {
  who = if blocker == id { "it" } else { "its ancestor {tree.path(blocker)}" }
  details = tree.nodes[blocker].details
  var lines = List<Text>()
  if is_highest_imported {
    lines.push("because {who} belongs to {tree.nodes[blocker].name.module}, which is only imported")
  }

  for condition in details.conditions {
    if condition.expression.holds(device.supported) { continue }
    lines.push("because {who} needs {condition_text(condition)}")
    lines += feature_states(condition, device).map(line => "  {line}")
  }

  for deviation in details.removed_by {
    lines.push("because {who} is declared not supported, by the deviation at {deviation.place}")
    if deviation.child(:description) is some(why) { lines.push("  {value_text(why)}") }
  }

  lines
}

fn condition_text(condition: Condition) -> Text {
  carrier = if condition.holder.keyword.is_node() { "" } else { "on {title(condition.holder)}, " }
  "if-feature {condition.text()} ({carrier}{condition.statement.place})"
}

// Says how each feature in a condition stands, and follows up any that a prerequisite turned off.
fn feature_states(condition: Condition, device: Features) -> List<Text> {
  var pending = Deque<Name>(), seen = Set<Name>(), lines = List<Text>()
  for name in condition.expression.features() { pending.push_back(name) }
  while pending.pop_front() is some(name) {
    if seen.has(name) { continue }
    seen.add(name)

    if not device.get(name).is_listed {
      lines.push("{name} isn't in the device's feature list")
    } else if device.get(name).unmet_prerequisite(device.supported) is some(unmet) {
      lines.push("{name} is listed, but needs {unmet.text()} ({unmet.statement.place})")
      for needed in unmet.expression.features() { pending.push_back(needed) }
    } else {
      lines.push("{name} is supported")
    }
  }

  lines
}

fn title(statement: Statement) -> Text {
  "{statement.keyword.text} {one_line(statement.argument)}".trim_end()
}

fn origin(subject: Node) -> List<Text> {
  verb = if subject.is_implied { "implied by" } else { "defined as" }
  var lines: List<Text> = ["{verb} {title(subject.definition)} ({subject.definition.place})"]
  for step in subject.route.reversed() { lines.push("brought in by {title(step)} ({step.place})") }
  lines
}

fn conditions_met(tree: Tree, id: Id) -> List<Text> {
  tree.lineage(id).flat_map(step => {
    who = if step == id { "it" } else { "its ancestor {tree.path(step)}" }
    tree.nodes[step].details.conditions.map(condition => "{who} meets {condition_text(condition)}")
  })
}

fn properties(tree: Tree, id: Id) -> List<Text> {
  var lines = tree.nodes[id].details.properties.map(property => property_line(property))
  for above in tree.lineage(id) {
    if above == id { break }
    for when in tree.nodes[above].details.all(:when) {
      lines.push("its ancestor {tree.path(above)} has {property_line(when)}")
    }
  }

  if tree.access(id) is :state(cause) and cause != id {
    config = tree.nodes[cause].property(:config) else panic("state begins at a config false")
    lines.push("read-only, because its ancestor {tree.path(cause)} has {property_line(config)}")
  }

  lines
}

fn property_line(property: Statement) -> Text {
  "{property.keyword.text} {value_text(property)} ({property.place})"
}

fn value_text(property: Statement) -> Text {
  match property.keyword {
    :type => outline.type_summary(property)
    :default => quoted(property.argument)
    else => quoted(one_line(property.argument))
  }
}

fn change_line(change: Change) -> Text {
  verb = if change.by.keyword is :refine { "refined" } else { "deviated" }
  values = "from {values_text(change.before)} to {values_text(change.after)}"
  "{change.keyword.text} was {verb} {values} ({change.by.place})"
}

fn values_text(values: [Frozen<Statement>]) -> Text {
  if values.is_empty() { "(not set)" } else { values.map(value => value_text(value)).join(", ") }
}

// An implied case's path means its field, so the field has to answer for both.
fn set_aside(tree: Tree, id: Id) -> List<Frozen<Statement>> {
  subject = tree.nodes[id]
  var deviations = copy subject.details.set_aside
  if subject.parent is some(parent) {
    above = tree.nodes[parent]
    if above.is_implied and above.kind is :case and above.name == subject.name {
      deviations += above.details.set_aside
    }
  }

  deviations.sorted_by(deviation => (deviation.place.file[..], deviation.place.offset))
}

fn set_aside_line(deviation: Statement) -> Text {
  "the deviation at {deviation.place} was set aside by --prefer"
}

fn accepted(field: Field) -> List<Text> {
  types = field.type.with_members()
  var lines: List<Text> = ["accepts {outline.field_text(field)}"], followed = Set<Place>()
  for typedef in types.flat_map(member => member.typedefs) {
    if followed.add(typedef.place) { lines.push("through {title(typedef)} ({typedef.place})") }
  }

  for omission in types.flat_map(member => member.left_out()) {
    lines.push("without {quoted(omission.value)}, because {reason_text(omission.reason)}")
  }

  lines
}

fn reason_text(reason: Reason) -> Text {
  match reason {
    :unlisted(written) => "{title(written)} doesn't list it ({written.place})"
    :imported(module) => "it belongs to {module}, which is only imported"
    :unmet(condition) => "it needs if-feature {condition.text()} ({condition.statement.place})"
  }
}

// Explains a path that no module defines. `reached` holds the nodes that it led to before
// `missing`.
pub fn undefined(tree: Tree, all: Modules, query: Query, missing: Step, reached: [Id]) -> Text {
  wanted = if missing.qualifier is some(qualifier) {
    "{qualifier}:{missing.name}"
  } else {
    missing.name
  }

  var lines = reached.map(id => "no supplied module puts {wanted} in {tree.path(id)}")
  if reached.is_empty() {
    spot = if query.is_absolute { "at the top level" } else { "in the tree" }
    lines.push("no supplied module puts {wanted} {spot}")
  }

  var is_elsewhere = false
  for id, other in tree.nodes {
    if other.name.local != missing.name or other.is_implied { continue }
    lines.push("that name is defined at {tree.path(id)}")
    is_elsewhere = true
  }

  if not is_elsewhere {
    lines += all.units.flat_map(unit => unused_definitions(unit.root, missing.name))
  }

  paragraph("{query.text} isn't defined", lines)
}

// A node that's written down but isn't anywhere in the tree is in a grouping that's never expanded.
fn unused_definitions(holder: Statement, name: Str) -> List<Text> {
  holder.children.flat_map(child => {
    var lines = unused_definitions(child, name)
    if child.keyword.is_node() and child.argument == name {
      lines.insert(0, "{title(child)} ({child.place}) is in a grouping that the tree never uses")
    }

    lines
  })
}
