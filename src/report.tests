// Checks the report on generated modules against a plain model.
import random
import ./generator { StepCount, World }
import ./model
import ./samples { drawn }

fn World.list(self) -> Text { @feature_list.join("\n") }

test "the tree is just the model's, line for line" (seed: u64, steps: StepCount) {
  world = World(seed, steps)
  expect drawn(world.sources(), world.list()) == model.tree(world.fields).trim_end()
}

// Returns an explanation's heading and its causes, without the places that they point to.
fn verdict_in(paragraph: Str) -> List<Text> {
  lines = paragraph.lines()
  causes = lines[1..].filter(line => line.starts_with("  because ")).map(line => {
    (cause, place) = line.trim().cut_text("\" (")
    if place is none { "{cause.cut(',').0}" } else { "{cause}\"" }
  })

  ["{lines[0]}"] + causes.sorted()
}

test "every field's explanation gives just the model's causes" (seed: u64, steps: StepCount) {
  world = World(seed, steps)
  paths = world.fields.map(field => field.path.map(step => "/{step.module}:{step.name}").join(""))
  paragraphs = drawn(world.sources(), world.list(), paths.join(" ")).split_text("\n\n").list()
  expect paragraphs.size == world.fields.size
  for index, field in world.fields {
    expected = model.verdict(world.fields, field)
    expect verdict_in(paragraphs[index]) == expected
    expect paragraphs[index].lines()[1].starts_with("  because ") == (expected.size > 1)
  }
}

test "neither the order of the files nor their names change the tree" (
  seed: u64,
  steps: StepCount,
) {
  world = World(seed, steps)
  var sources = world.sources(), rng = random.new(seed)
  expected = drawn(sources, world.list())
  for _ in 0..5 {
    rng.shuffle(edit sources)
    renamed = List.filled_by(sources.size, at => Source("{at}.yang", sources[at].contents))
    expect drawn(renamed, world.list()) == expected
  }
}
