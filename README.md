# yangtree

yangtree prints the settings that one particular device supports. It's for engineers who receive device
models in YANG, where modules reuse groups of fields, add fields to each other and make parts depend on
optional features. You give it the modules, the device's feature list and the device's exceptions, which
YANG calls deviations. It prints the tree that results. It can also show what each field accepts, and say
where any field came from or why it's absent.

## Building it

You need the Stet toolchain. Run this command, and the examples below, in the project's top folder. It
checks the proofs and runs the tests first, which takes a couple of minutes.

    stet release -o out/yangtree

## Printing the tree

Name the device's feature list, and every module, submodule and deviation module, in any order.

    $ out/yangtree --features example/indoor-unit.features example/*.yang
    module: radio
      +--rw cell* [id]
         +--rw id   uint16
         +--rw (duplex)?
         |  +--:(tdd-pattern)
         |     +--rw tdd-pattern?   string
         +--rw data
         |  +--rw power?         int8 (0..23) = 20
         |  +--rw sleep-after?   uint16
         +--rw beacon
         |  +--rw power?         int8 (-10..40) = 5
         |  +--rw sleep-after?   uint16
         +--ro state
         |  +--ro connected-devices?   uint32
         +--rw beams:antenna
            +--rw beam-count   uint8

The notation is RFC 8340's: `rw` is a setting, `ro` is state, `?` is optional, `*` is a list with its
`[keys]`, `!` is a presence container, and `(name)` is a choice or a case. Here `=` also gives the
default, `{when}` marks a node that depends on other settings, and `module:` marks one that another
module added.

The feature list, which you name with `--features` or `-f`, has entries such as `beams:beamforming`,
`beams:*` or `*`. They're separated by lines, blanks or commas, and `#` begins a comment. `--enable ENTRY`,
or `-e ENTRY`, adds one from the command line. **A feature that isn't listed is off.**

A `mandatory true` choice with none of its fields present is printed with a warning, since no
configuration can satisfy it. Usually a feature is missing from the list.

## Explaining a field

`--explain PATH`, or `-x PATH`, prints where a field came from or why it's absent, in place of the tree.

    $ out/yangtree -f example/indoor-unit.features example/*.yang --explain /cell/beacon/power
    /radio:cell/beacon/power is present
      defined as leaf power (example/ran-common.yang:9)
      brought in by uses common:transmitter (example/radio.yang:19)
      type int8 (-10..40) (example/ran-common.yang:10)
      units dBm (example/ran-common.yang:11)
      default 5 (example/radio.yang:20)
      default was refined from 20 to 5 (example/radio.yang:20)

    $ out/yangtree example/*.yang --enable beams:beamforming --explain interval
    /radio:cell/beams:antenna/tracking/interval is absent
      because its ancestor /radio:cell/beams:antenna/tracking needs if-feature "tracking" (example/beams.yang:16)
        beams:tracking isn't in the device's feature list
      defined as leaf interval (example/beams.yang:17)
      brought in by augment /radio:cell (example/beams.yang:11)

A path without a leading slash may start anywhere, and every field that it fits is explained. Module
names, choices, cases and list keys such as `[id='1']` are optional.

## Showing what a field accepts

With `--types`, or `-t`, each leaf and leaf-list shows its effective type in place of the written one.
That's the built-in type that its typedefs lead to, after refines and deviations, with the nearest range,
length or list of values, and then its `[units]` and its default. A mandatory leaf, a list's key and a
leaf-list with `min-elements` above 0 inherit no default. A union shows each member, and inherits nothing
from them.

    $ out/yangtree --types example/types/carrier.yang
    module: carrier
      +--rw gain?      int8 (-30..23) [dBm] = 10
      +--rw spacing?   enumeration (khz15, khz30) = khz30
      +--rw clock?     identityref (carrier:gnss, carrier:ptp)

A value is left out if one of its `if-feature`s fails, or if it's an identity of a module that's only
imported. Such a module still lends its typedefs. `--explain` gives each reason.

    $ out/yangtree --types example/types/carrier.yang --explain spacing
    /carrier:spacing is present
      defined as leaf spacing (example/types/carrier.yang:23)
      type spacing (example/types/carrier.yang:23)
      accepts enumeration (khz15, khz30) = khz30
      through typedef spacing (example/types/carrier.yang:13)
      without khz120, because it needs if-feature "fr2" (example/types/carrier.yang:17)

A default that isn't among an enumeration's listed values, or is a plain decimal number outside the range
shown, is printed with a warning. Unions aren't checked. A typedef or a base that its module doesn't
define is a mistake, and so is a loop of them.

`--types` has these limits:
- It doesn't follow a leafref, which is shown as `-> path`.
- It doesn't show patterns, so a string may accept less than its row suggests.
- It doesn't follow the type of an absent field.
- It can't follow a name into a module that wasn't supplied. That gets one warning, and the row shows the
  last name reached, with what was found on the way. An identity that's derived only by way of such a module
  isn't listed, and gets no warning, so supply every module that defines identities.

## Exit codes

Warnings and mistakes go to standard error. A warning doesn't change the exit code.

| Code | Meaning |
|-|-|
| 0 | The tree or the explanation was printed. |
| 1 | A module or a feature list has a mistake. |
| 2 | The command line is wrong, or a file can't be read. |
| 3 | The output was lost. |
| 4 | No module defines a path that you asked to have explained. |

## Modules that are only imported

Every supplied module counts as implemented. If the device only borrows a module's groupings, mark it
with `--import-only NAME`, or `-i NAME`, which can be repeated. That covers its submodules too. Its own
nodes, and those that its top-level augments add, are absent with all that's under them, and its
deviations are ignored. Its groupings still serve other modules, and the feature list still decides
its features.

    $ out/yangtree -f example/indoor-unit.features example/*.yang -i beams --explain antenna
    /radio:cell/beams:antenna is absent
      because it belongs to beams, which is only imported
      defined as container antenna (example/beams.yang:13)
      brought in by augment /radio:cell (example/beams.yang:11)

## Letting a module take precedence

Two modules that deviate the same property of a node in different ways are refused. To have one of them
win, such as your site's limits over a vendor's, name it with `--prefer NAME`, or `-p NAME`. That covers
its submodules too. Where it deviates a node, the other modules' deviations of that node are set aside,
whichever properties they touch, apart from `config` and `not-supported`. `--explain` names each deviation
that had something set aside.

    $ out/yangtree example/*.yang example/site/licence.yang --prefer licence --explain data/power
    /radio:cell/data/power is present
      defined as leaf power (example/ran-common.yang:9)
      brought in by uses common:transmitter (example/radio.yang:17)
      units dBm (example/ran-common.yang:11)
      default 20 (example/ran-common.yang:12)
      type int8 (0..20) (example/site/licence.yang:10)
      type was deviated from int8 (-10..40) to int8 (0..20) (example/site/licence.yang:9)
      the deviation at example/indoor-unit.yang:8 was set aside by --prefer

So a preferred `add` or `delete` is checked against the node as it was before any deviation. Every other
node is deviated as usual, even one above or below. The option can be repeated, and preferred modules
rank equally, so a conflict between two of them is still refused.

**The tree can then show a value that the device refuses.** If you only replace a default, the vendor's
narrower range is set aside too. So each set-aside property that no preferred module deviates on that node
gets a warning at its line, such as `--prefer drops this type of /radio:tx/power`. Each `must` and `unique`
is a property of its own, and an absent node gets no warning.

Another module's `config` is set aside only if a preferred module deviates that node's `config` too, and
then the nodes below inherit the preferred one. Otherwise it's applied, and can conflict, as without the
option.

**A preference never brings back a node that another module declares `not-supported`.** The device
doesn't have it, so it stays absent, and `--explain` gives that deviation as the reason.

## When two modules deviate one node

Two modules may deviate the same property of a node if they make the same changes to it, in the same order.
The changes shown are those of the first module by name.

- **These differences are ignored:** blanks in a `range` or `length`, any `description` or `reference`, and
  a `replace` that only repeats its own module's last change to that property.
- **Each `must` and `unique` is a property of its own.** Two that are added count as one just when they're
  spelled the same and each prefix in them, even inside quotes, means the same in both. Otherwise the node
  gets both. A `delete` matches by spelling alone.
- **Defaults go by the field's type,** after deviations and through its typedefs, with or without `--types`.
  For most types, and for a choice, their exact text is compared. For an identityref, an
  instance-identifier, a union or a leafref, whatever looks like a prefix or the module's own identity is
  compared by what it refers to. So is a default whose type can't be followed, as when its typedef's module
  wasn't supplied, and that causes no warning or mistake of its own. **For those fields, equal strings such
  as `"dev:830"` can conflict, and `"r:830"` can agree with `"radio:830"`.**
- **A choice's defaults agree when their text is the same, even if they name different cases.** The first
  module's case is then the default.

## What it reads, and its limits

It reads YANG 1.0 and 1.1: imports, submodules, every kind of data node, rpcs, actions, notifications,
groupings, `refine`, `augment`, `if-feature` expressions and all four kinds of `deviate`.

It isn't a validator. Without `--types`, types are shown as they're written, and their names aren't
checked. With it, nothing checks that a type only narrows its typedef. `when` and `must` are shown by
`--explain`, but not evaluated. Extensions are skipped, but one that its module doesn't define is refused
as a typo, unless that module wasn't supplied.

Nothing limits a tree's size, so a few dozen groupings that each use the last one twice can use up time or
memory. So can unions that are built that way, under `--types`.

## What is proved

The compiler proves each statement in this section for every input. The proofs are about what the tool
decides after it has read the modules and before it prints, and they cover only runs that don't crash. The
next section lists the steps around them that are only tested.

### The tree
- A node appears just when its own feature conditions and all its ancestors' hold, and none of those nodes
  is `not-supported` or belongs to a module that's only imported. A case, an input or an output that's
  implied, and not written out, also has to hold something.
- `--explain` finds just the nodes on a field's path that rule the field out.
- No `if-feature` is lost. One on a node, a use, an augment or a refine is a condition for each node that
  the statement defines, adds or names.
- A feature is on just when it's listed, by name or by a wildcard, and its prerequisites hold. Those include
  every `if-feature` in its definition.
- A use's refines change only the nodes that their paths name. Each path is checked on every run, and
  refused if it leads outside its use, so a use never changes a node that was already in the tree.
- A choice counts as empty just when the tree shows nothing in it but cases and choices.

### Types
- An enum or a bit is listed just when the nearest list of values has it, and its conditions hold in every
  list along its typedefs. A derived identity is listed just when its module is implemented and its own
  conditions hold. Every other value is given a true reason.
- Types are followed for just the leaves and leaf-lists that appear. What one accepts is worked out from
  that field, the modules and the features. No other node counts, except that its list may make it a key.
- Rows are picked and ordered by the same rule with or without `--types`.

### Deviations
- A node's own properties change only if an implemented module deviates it, and no node is added or moved.
- A node counts as `not-supported` just when an implemented module says so, whichever modules are preferred.
- Among implemented modules, a deviation gives way just when its module isn't preferred and a preferred one
  deviates the same node. All that it says is then set aside, apart from a `config` or a `not-supported`.
  Each of those stands just when no preferred module has one for that node.
- All the changes that stand are checked for conflicts. A change that's set aside is neither checked for
  them nor applied.
- A node keeps a list of the deviations that had anything set aside there, and none is missing from it.
  When a node is explained, each deviation on its list gets a line.
- On a node that a preferred module deviates, a change to a property other than `config` counts as dropped
  just when no preferred module deviates that property there. Given the dropped changes, just those on
  present nodes get a warning.

### A whole run
- The same module files, `--import-only` names and `--prefer` names in any order give the same tree,
  explanations and warnings, or the same mistake.
- No tree or explanation is printed until all of it has been worked out, and a mistake that's found in a
  module or a feature list exits with 1.

## What is only tested

Nothing in this section is proved. Every statement above relies on these four jobs:
- The tool reads the options, the modules and the feature list, including paths and `if-feature`
  expressions, and finds the definition that each name refers to.
- It expands everything that's written into a node, in the right place and the right module.
- It prints the rows, explanations, warnings and mistakes with the right words, order, file and line.
- It accepts a valid model, and refuses a wrong one.

### The tree
- `--explain` finds the fields that you asked about, and turns what rules one out into "present" or
  "absent" and the reasons.
- A node has no conditions, and a feature has no prerequisites, beyond those that are written for it.
- A refine makes the right change to its node, and later uses start from the unrefined grouping.
- An empty choice gets the warning just when it's present and mandatory.

### Types
- The right lists of values and derived identities are found for a type.
- The ranges, units, defaults and warnings are right.
- A run with `--types` prints the same rows as one without it.

### Deviations
- `add`, `replace` and `delete` make the right changes. The right deviations agree or conflict, and a change
  that stands is skipped only when it duplicates another module's.
- The deviations of a module that's only imported cause no refusal, and don't touch a node that an
  implemented module also deviates.
- A node that no preferred module deviates has the same properties of its own as without `--prefer`.
  Preferring a module that deviates no `config` leaves the same fields writable.
- An explanation is given the node's list of what was set aside, and that of its implied case. It gives the
  right `not-supported` as the reason, and doesn't call a deviation set aside if all of it stands.
- Two changes count as being about the same property just when they should, and every dropped change
  reaches the code that warns of it.

### A whole run
- Renaming the files doesn't change the tree.
- The tool doesn't crash.

### How it's tested

`stet prove --thorough` checks the proofs, and `stet test --thorough --scripts` runs the tests. Each
subject's tests are in the `.tests` file of that name in src/. They go beyond written examples in these ways:
- A plain model (src/model.tests) gives the exact tree, the warnings about keys, default cases, mandatory
  choices and prerequisites, and each field's causes of absence, for generated modules
  (src/generator.tests). Those have submodules, shuffled prefixes, prerequisites, lists, choices,
  operations, nested groupings, refines, augments and deviations, and are tried with and without
  `--import-only`. `when`, `must`, `status`, revisions and the rest of an explanation have only examples.
- A second model (src/type_model.tests) gives what each leaf accepts, the lines that explain it and the
  warnings about defaults, for generated typedefs, scopes, ranges, enumerations, bits, identities, unions
  and deviations. Lengths, leafrefs, missing modules and mistakes in types have only examples.
- A third model (src/prefer_model.tests) edits generated deviations as one would by hand. `--prefer` has to
  give the same tree, explanation or refusal, name what was taken out, and warn of just what's dropped.
- A mistake that's planted on a line of a generated module has to be reported at that line
  (src/damage.tests). A module that's cut off has to be refused, and any other damage has to give an answer,
  or else just a file and a line.
- Two modules' deviations have to agree just when they name the same things, and repeating or swapping them
  has to change nothing. src/agreement.tests and the two files beside it generate `must`s and `unique`s,
  defaults of each kind of type, and runs of changes with blanks, notes and repeats, and check which agree.
- Any text has to be read back, however it's quoted.
- The scripts in test/ run the built tool on a model of 200,000 nodes, and at the deepest nesting that's
  allowed.

The models and the tool share one reading of RFC 7950, and none has been compared with another YANG tool.
