// Writes random deviations of a few nodes, with a plain model of --prefer. The model does what its
// users did by hand: it deletes the deviations that give way, and runs the tool without the option.
import random
import ./modules { Source }
import ./samples

// In the order of their names, which isn't the order that they're applied in.
table File | module: Str {
  a2       | "d"
  b        | "b"
  c        | "c"
  d        | "d"
}

pub const paths: List<Text> = ["/a:one", "/a:one/a:power", "/a:two/a:power"]

const base = `
  grouping g { leaf power { type int8; default 10; } }
  container one { uses g { refine power { default 20; } } }
  container two { uses g; }
  `

// The first three suit a container too.
const changes: List<Text> = [
  "deviate add \{ must m; }",
  "deviate replace \{ config false; }",
  "deviate replace \{ config true; }",
  "deviate replace \{ type uint8; }",
  "deviate replace \{ default 1; }",
  "deviate replace \{ type int16; default 2; }",
  "deviate add \{ units dB; }",
  "deviate delete \{ default 20; }",
]

data Deviation { file: File, line: Int, path: Text, removes: Bool, change: Text }

pub type Site { deviations: List<Deviation>, preferred: List<Text>, import_only: List<Text> }

pub type DeviationCount = Int where 0 <= it <= 12

pub fn Site.new(seed: u64, count: DeviationCount) -> Site {
  var rng = random.new(seed), deviations = List<Deviation>()
  names: List<Text> = ["b", "c", "d"]
  preferred = rng.sample(names, 1 + rng.below(2))
  import_only = rng.sample(names, rng.below(4) / 3)
  for at in 0..count {
    (file, path) = (File.all[rng.below(4)], paths[rng.below(3)])
    removes = rng.below(5) == 0
    suitable = if path == "/a:one" { 3 } else { changes.size }
    change = if removes and rng.below(3) > 0 { "" } else { changes[rng.below(suitable)] }
    deviations.push(Deviation { file, line: at + 2, path, removes, change })
  }

  Site { deviations, preferred, import_only }
}

// Returns the tree, the explanation of a path, or the problem.
pub fn Site.drawn(self, path: Str) -> Text {
  var sources: List<Source> = [samples.module("a", base)]
  for file in File.all {
    var lines = List<Text>.filled(12, "")
    for deviation in @deviations.filter(each => each.file == file) {
      removal = if deviation.removes { "deviate not-supported;" } else { "" }
      lines[deviation.line - 2] = "deviation {deviation.path} \{ {removal} {deviation.change} }"
    }

    body = lines.join("\n")
    sources.push(match file {
      :a2 => samples.submodule("a2", "d", "{body} import a \{ prefix a; }")
      :d => samples.module("d", "{body} include a2;")
      else => samples.module(file.name, body)
    })
  }

  samples.drawn(sources, "", path, @import_only.join(" "), @preferred.join(" "))
}

pub fn Site.without_preferences(self) -> Site { Site { ..self, preferred: [] } }

fn Site.preferred_at(self, path: Str) -> List<Deviation> {
  @deviations.filter(
    each => each.path == path
      and @preferred.has(each.file.module)
      and not @import_only.has(each.file.module)
  )
}

pub fn Site.has_preference_at(self, path: Str) -> Bool { not @preferred_at(path).is_empty() }

// What's left of a deviation once the files have been edited by hand.
fn Site.left_of(self, deviation: Deviation) -> Deviation? {
  module = deviation.file.module
  winners = @preferred_at(deviation.path)
  if winners.is_empty() or @preferred.has(module) or @import_only.has(module) { return deviation }
  if not deviation.removes or winners.any(winner => winner.removes) { return none }
  Deviation { ..deviation, change: "" }
}

// What `drawn` should return.
pub fn Site.expected(self, path: Str) -> Text {
  edited = Site { ..self, deviations: @deviations.filter_map(each => @left_of(each)) }
  text = edited.without_preferences().drawn(path)
  if not text.starts_with("/") { return text }

  lines = File.all.flat_map(
    file => @deviations
      .filter(each => each.file == file and each.path == path and @left_of(each) != each)
      .map(each => "\n  the deviation at {file.name}.yang:{each.line} was set aside by --prefer")
  )
  text + lines.join("")
}
