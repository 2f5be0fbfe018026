// Writes random deviations of a few nodes, with a plain model of --prefer. The model does what its
// users did by hand: it deletes what gives way, and runs the tool without the option.
import random
import ./modules { Source }
import ./samples

// In the order of their names, which isn't the order that they're applied in.
table File | module: Str {
  a2       | "d"
  b        | "b"
  c        | "c"
  d        | "d"
}

pub const paths: List<Text> = ["/a:one", "/a:one/a:power", "/a:two/a:power"]

const base = `
  grouping g { leaf power { type int8; default 10; } }
  container one { uses g { refine power { default 20; } } }
  container two { uses g; }
  `

// A deviate statement.
data Change { how: Text, properties: List<Text> }

const container_changes: List<Change> = [
  Change { how: "add", properties: [] },
  Change { how: "add", properties: ["must m"] },
  Change { how: "add", properties: ["must n", "config false", "must m"] },
  Change { how: "replace", properties: ["config false"] },
  Change { how: "replace", properties: ["config true"] },
]

const leaf_changes: List<Change> = container_changes + [
  Change { how: "replace", properties: ["type uint8"] },
  Change { how: "replace", properties: ["default 1"] },
  Change { how: "replace", properties: ["type int16", "default 2"] },
  Change { how: "replace", properties: ["config false", "default 1"] },
  Change { how: "add", properties: ["units dB"] },
  Change { how: "delete", properties: ["default 20"] },
]

data Deviation { file: File, line: Int, path: Text, removes: Bool, change: Change? }

fn Deviation.properties(self) -> List<Text> { @change?.properties else [] }

fn is_config(property: Str) -> Bool { property.starts_with("config") }

fn Deviation.has_config(self) -> Bool { @properties().any(property => is_config(property)) }

fn Deviation.with_only(self, is_kept: fn(Str) -> Bool) -> Deviation {
  change = @change else return self
  properties = change.properties.filter(property => is_kept(property))
  Deviation { ..self, change: Change { ..change, properties } }
}

fn Deviation.text(self) -> Text {
  var body = if @removes { "deviate not-supported;" } else { "" }
  if @change is some(change) {
    body += " deviate {change.how} \{ {change.properties.map(each => "{each};").join(" ")} }"
  }

  "deviation {@path} \{ {body} }"
}

pub type Site { deviations: List<Deviation>, preferred: List<Text>, import_only: List<Text> }

pub type DeviationCount = Int where 0 <= it <= 12

pub fn Site.new(seed: u64, count: DeviationCount) -> Site {
  var rng = random.new(seed), deviations = List<Deviation>()
  names: List<Text> = ["b", "c", "d"]
  preferred = rng.sample(names, 1 + rng.below(2))
  import_only = rng.sample(names, rng.below(4) / 3)
  for at in 0..count {
    (file, path) = (File.all[rng.below(4)], paths[rng.below(3)])
    removes = rng.below(5) == 0
    suitable = if path == "/a:one" { container_changes } else { leaf_changes }
    change: Change? = if removes and rng.below(3) > 0 { none } else { rng.choice(suitable) }
    deviations.push(Deviation { file, line: at + 2, path, removes, change })
  }

  Site { deviations, preferred, import_only }
}

fn Site.sources(self) -> List<Source> {
  var sources: List<Source> = [samples.module("a", base)]
  for file in File.all {
    var lines = List<Text>.filled(12, "")
    for deviation in @deviations.filter(each => each.file == file) {
      lines[deviation.line - 2] = deviation.text()
    }

    body = lines.join("\n")
    sources.push(match file {
      :a2 => samples.submodule("a2", "d", "{body} import a \{ prefix a; }")
      :d => samples.module("d", "{body} include a2;")
      else => samples.module(file.name, body)
    })
  }

  sources
}

fn Site.run(self, explain: [Text] = []) -> samples.Answer {
  samples.run(@sources(), explain: explain, import_only: @import_only, preferred: @preferred)
}

// Returns the explanation of a path, or the tree if the path is empty, or else the problem.
pub fn Site.output(self, path: Str) -> Text {
  explain: List<Text> = if path.is_empty() { [] } else { [path] }
  @run(explain).text catch problem { "{problem}" }
}

// Returns the warnings, sorted, or none if the modules are refused.
pub fn Site.warnings(self) -> List<Text>? {
  answer = @run() catch _ { return none }
  answer.warnings.sorted()
}

pub fn Site.without_preferences(self) -> Site { Site { ..self, preferred: [] } }

// The same site, but this module deviates no config, and is preferred or not.
pub fn Site.without_config_in(self, module: Str, is_preferred: Bool) -> Site {
  deviations = @deviations.map(
    each => each.with_only(property => each.file.module != module or not is_config(property))
  )
  var preferred = @preferred.filter(name => name != module)
  if is_preferred { preferred.push(module) }
  Site { ..self, deviations, preferred }
}

fn Site.preferred_at(self, path: Str) -> List<Deviation> {
  @deviations.filter(
    each => each.path == path
      and @preferred.has(each.file.module)
      and not @import_only.has(each.file.module)
  )
}

pub fn Site.has_preference_at(self, path: Str) -> Bool { not @preferred_at(path).is_empty() }

// What's left of a deviation once the files have been edited by hand.
fn Site.left_of(self, deviation: Deviation) -> Deviation {
  module = deviation.file.module
  winners = @preferred_at(deviation.path)
  if winners.is_empty() or @preferred.has(module) or @import_only.has(module) { return deviation }

  keeps_config = not winners.any(winner => winner.has_config())
  Deviation {
    ..deviation.with_only(property => keeps_config and is_config(property)),
    removes: deviation.removes and not winners.any(winner => winner.removes),
  }
}

// What `output` should return.
pub fn Site.expected(self, path: Str) -> Text {
  left = @deviations.map(each => @left_of(each))
  edited = Site { ..self, deviations: left.filter(each => each.removes or each.change is not none) }
  text = edited.without_preferences().output(path)
  if not text.starts_with("/") { return text }

  lines = File.all.flat_map(
    file => @deviations
      .filter(each => each.file == file and each.path == path and @left_of(each) != each)
      .map(each => "\n  the deviation at {file.name}.yang:{each.line} was set aside by --prefer")
  )
  text + lines.join("")
}

// Each must is a property of its own.
fn property_name(property: Str) -> Str {
  if property.starts_with("must") { property } else { property.cut(' ').0 }
}

// What `warnings` should return, if the modules aren't refused. Each property in an implemented
// module's deviation of a present node is left in, is one that a preferred module deviates there,
// or gets a warning.
pub fn Site.expected_warnings(self) -> List<Text> {
  implemented = @deviations.filter(each => not @import_only.has(each.file.module))
  var warnings = List<Text>()
  for deviation in implemented {
    if implemented.any(each => each.removes and deviation.path.starts_with(each.path)) { continue }

    preferred = @preferred_at(deviation.path).flat_map(each => each.properties())
    path = "/a:{deviation.path[1..].replace("a:", "")}"
    for property in deviation.properties() {
      if @left_of(deviation).properties().has(property) { continue }
      if preferred.any(each => property_name(each) == property_name(property)) { continue }

      place = "{deviation.file.name}.yang:{deviation.line}"
      warnings.push("{place}: --prefer drops this {property.cut(' ').0} of {path}")
    }
  }

  warnings.sorted()
}
