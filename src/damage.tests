// Gives the command generated modules with a mistake or other damage in them.
import random
import server/scenarios { CommandResult, run_command, write_file }
import ./generator { StepCount, World }
import ./main { with_tool }
import ./modules { Source }
import ./type_model { Device, LeafCount }

// Runs the tool on these modules. Naming them in the opposite order has to change nothing.
fn run_on(sources: [Source], options: Str) -> CommandResult {
  for source in sources { write_file(source.file, source.contents) }
  names = sources.map(source => source.file)
  result = run_command("{options} {names.join(" ")}")
  expect run_command("{options} {names.reversed().join(" ")}") == result
  result
}

// Returns the file and the line that a refusal names, which has to be all that was printed.
fn fault(result: CommandResult) -> (Text, Int) {
  expect result.exit_code == 1 and result.stdout == "" and result.stderr.lines().size == 1
  ["yangtree", file, line, _, ..] = result.stderr.split(':').list() else panic("{result.stderr}")
  (file.trim(), line.to_int() else panic("{result.stderr}"))
}

type Mistake =
  | misspelling
  | lost_keyword
  | colon_for_space
  | lost_brace
  | missing_name
  | missing_prefix
  | repeated_name

// Returns a generated line with the mistake in it, or none if it doesn't suit that statement.
fn with_mistake(line: Str, mistake: Mistake) -> Text? {
  (keyword, rest) = line.cut(' ')
  argument = (try rest).cut(' ').0
  root = if argument.starts_with("/") { "/" } else { "" }
  end = if line.ends_with(";") { ";" } else { " \{" }
  is_reference = keyword is "uses" | "if-feature" | "refine" | "augment" | "deviation"

  // Without one of these, it's the statement around it that's at fault.
  is_required = keyword is "prefix" | "belongs-to" | "type" | "deviate"
  match mistake {
    :misspelling => "x{line}"
    :lost_keyword if is_reference => "{try rest}"
    :colon_for_space if not is_required => "{keyword}:{try rest}"
    :lost_brace if end != ";" => "{line.trim_suffix(end)} description lost;"
    :missing_name if is_reference or keyword is "include" | "deviate" =>
      "{keyword} {root}missing{end}"
    :missing_prefix if is_reference => "{keyword} {root}missing:name{end}"
    :repeated_name if keyword is "container" | "leaf" | "list" | "choice" | "case" | "rpc" =>
      "anydata {argument}; {line}"
    else => none
  }
}

test "a mistake on any line of a generated module is reported at that line" (
  seed: u64,
  steps: StepCount,
  mistake: Mistake,
  has_crlf: Bool,
) with scenarios {
  var sources = World(seed, steps).sources(), rng = random.new(seed)
  var spots = List<(Int, Int, Text)>()
  for file, source in sources {
    for index, line in source.text().lines() {
      if with_mistake(line, mistake) is some(wrong) { spots.push((file, index, wrong)) }
    }
  }

  (file, index, wrong) = rng.choice(spots) else panic("there's always a use, and so a container")
  var lines = sources[file].text().lines().map(line => "{line}")
  lines[index] = wrong
  text = (["/* Two lines", "of comment. */"] + lines).join(if has_crlf { "\r\n" } else { "\n" })
  sources[file] = Source(sources[file].file, text)
  with_tool(() => {
    expect fault(run_on(sources, "")) == (sources[file].file, index + 3)
  })
}

test "a module that's cut off anywhere is refused" (seed: u64, steps: StepCount) with scenarios {
  var sources = World(seed, steps).sources(), rng = random.new(seed)
  at = rng.below(sources.size)
  sources[at].contents.truncate(rng.below(sources[at].contents.trim_end().size))
  with_tool(() => {
    (file, line) = fault(run_on(sources, ""))
    expect file == sources[at].file and 1 <= line <= line_count(sources[at])
  })
}

fn line_count(source: Source) -> Int { source.contents.count(byte => byte == '\n') + 1 }

// Swapping lines or words mostly keeps the syntax, and so reaches the later stages.
type Damage = lose_byte | change_byte(u8) | insert(Text) | lose_line | swap_lines | copy_word
type Damages = List<Damage> where 1 <= it.size <= 3

fn damaged(contents: [u8], damage: Damage, edit rng: random.Rng) -> List<u8> {
  separator: u8 = if damage is :copy_word { ' ' } else { '\n' }
  var parts = contents.split(separator).map(part => copy part)
  (one, other) = (rng.below(parts.size), rng.below(parts.size))
  at = rng.below(contents.size)
  match damage {
    :lose_byte => return contents[..at] + contents[at + 1..]
    :change_byte(byte) => return contents[..at] + [byte] + contents[at + 1..]
    :insert(text) => return contents[..at] + text.bytes + contents[at..]
    :lose_line => _ = parts.remove(one)
    :swap_lines => parts.swap(one, other)
    :copy_word => parts[one] = parts[other]
  }

  parts.join([separator])
}

test "damaged modules give an answer, or else just a file and a line" (
  seed: u64,
  steps: StepCount,
  damages: Damages,
  is_explaining: Bool,
) with scenarios {
  check_damaged(
    World(seed, steps).sources(),
    seed,
    damages,
    "",
    if is_explaining { "n2" } else { none },
  )
}

test "damaged typedefs and identities give an answer, or else just a file and a line" (
  seed: u64,
  leaves: LeafCount,
  damages: Damages,
  is_explaining: Bool,
) with scenarios {
  check_damaged(
    Device(seed, leaves).sources(),
    seed,
    damages,
    "--types",
    if is_explaining { "x" } else { none },
  )
}

fn check_damaged(sound: [Source], seed: u64, damages: [Damage], options: Str, explained: Str?) {
  var sources = copy sound, rng = random.new(seed)
  for damage in damages {
    edit source = sources[rng.below(sources.size)]
    source.contents = damaged(source.contents, damage, edit rng)
  }

  with_tool(() => {
    explain = if explained is some(path) { "-x {path}" } else { "" }
    result = run_on(sources, "{options} -e '*' {explain}")
    if result.exit_code == 0 or (explained is not none and result.exit_code == 4) {
      expect result.stderr.lines().all(line => line.contains(": warning: "))
    } else {
      (file, line) = fault(result)
      expect sources.any(source => source.file == file and 1 <= line <= line_count(source))
    }
  })
}
