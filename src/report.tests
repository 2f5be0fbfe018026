// Checks the report on generated modules against a plain model.
import random
import ./generator { StepCount, World }
import ./model
import ./samples { module, run, submodule }

// Returns the tree, or the explanations of these paths.
fn World.output(self, explain: [Text] = []) -> Text {
  run(@sources(), @list_text(), explain: explain, import_only: @import_only).text
}

test "the tree is just the model's, line for line" (seed: u64, steps: StepCount) {
  world = World(seed, steps, has_imports: each(false, true))
  expect world.output() == model.tree(world.fields).trim_end()
}

// Cuts off the place that a cause or a warning points to.
fn without_place(line: Str) -> Text {
  (text, place) = line.cut_text("\" (")
  if place is none { "{text.cut_text(", by the deviation at ").0}" } else { "{text}\"" }
}

// Returns an explanation's heading and its causes.
fn verdict_in(paragraph: Str) -> List<Text> {
  lines = paragraph.lines()
  causes =
    lines.filter(line => line.starts_with("  because ")).map(line => without_place(line.trim()))
  ["{lines[0]}"] + causes.sorted()
}

test "every field's explanation gives just the model's causes" (seed: u64, steps: StepCount) {
  world = World(seed, steps, has_imports: each(false, true))

  // An implied case can't be asked about, since its path means its field.
  fields = world.fields.filter(field => not (field.is_implied and field.step().kind is :case))
  paths = fields.map(field => field.path.map(step => "/{step.module}:{step.name}").join(""))
  paragraphs = world.output(paths).split_text("\n\n").list()
  expected = fields
    .flat_map(asked => fields.filter(field => model.fits(asked.path, field.path)))
    .map(field => model.verdict(world.fields, field))
  expect paragraphs.map(paragraph => verdict_in(paragraph)).sorted() == expected.sorted()
  for paragraph in paragraphs {
    lines = paragraph.lines()
    expect lines[1].starts_with("  because ") == lines[0].ends_with(" is absent")
  }
}

test "an explanation gives a reason just when its field isn't in the tree" (
  seed: u64,
  steps: StepCount,
) {
  world = World(seed, steps, has_imports: each(false, true))
  in_tree = model.shown_paths(world.fields)
  names = Set.of(world.fields.map(field => field.step().name)).keys()
  for paragraph in world.output(names).split_text("\n\n") {
    lines = paragraph.lines()
    expect lines[1].contains("because ") == not in_tree.has(lines[0].cut(' ').0)
  }
}

test "the warnings are just the model's" (seed: u64, steps: StepCount) {
  world = World(seed, steps, has_imports: each(false, true))
  made = make(Request {
    sources: world.sources(),
    feature_lists: [Source("list", world.list_text())],
    import_only: world.import_only,
  })

  messages = made.warnings.map(warning => without_place(warning.message))
  expect messages.sorted() == (world.feature_warnings + model.warnings(world.fields)).sorted()
}

test "neither the order of the files and options nor the files' names change the tree" (
  seed: u64,
  steps: StepCount,
) {
  world = World(seed, steps, has_imports: each(false, true))
  var sources = world.sources(), import_only = copy world.import_only, rng = random.new(seed)
  expected = world.output()
  for _ in 0..5 {
    rng.shuffle(edit sources)
    rng.shuffle(edit import_only)
    renamed = List.filled_by(sources.size, at => Source("{at}.yang", sources[at].contents))
    expect run(renamed, world.list_text(), import_only: import_only).text == expected
  }
}

test "a file is called missing just when it is, whatever needs it" {
  name = each("s", "absent")
  (body, list) = each(
    ("uses x:g;", ""),
    ("anyxml n \{ if-feature x:f; }", ""),
    ("augment /x:p;", ""),
    ("deviation /x:p \{ deviate not-supported; }", ""),
    ("", "{name}:f"),
    ("", "{name}:*"),
  )
  sources = [
    module("a", "include s;"),
    submodule("s", "a", "grouping g; feature f; container p;"),
    module("b", "import {name} \{ prefix x; } {body}"),
  ]
  problems = make(Request {
    sources,
    feature_lists: [Source("list", list)],
  }).warnings catch problem {
    [problem]
  }

  expect problems.size == 1
  expect problems[0].message.contains("wasn't supplied") == (name == "absent")
}
