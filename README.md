# yangtree

Prints the settings tree that one device supports. It expands YANG modules through their groupings,
refines and augments, applies the device's deviations, and leaves out what its features don't allow.
It can also show what each field accepts, and say where any field came from, or why it's absent.

Build it with `stet release -o out/yangtree`.

## Printing the tree

Name every module, submodule and deviation module, in any order, and the device's feature list.

    $ out/yangtree --features example/indoor-unit.features example/*.yang
    module: radio
      +--rw cell* [id]
         +--rw id   uint16
         +--rw (duplex)?
         |  +--:(tdd-pattern)
         |     +--rw tdd-pattern?   string
         +--rw data
         |  +--rw power?         int8 (0..23) = 20
         |  +--rw sleep-after?   uint16
         +--rw beacon
         |  +--rw power?         int8 (-10..40) = 5
         |  +--rw sleep-after?   uint16
         +--ro state
         |  +--ro connected-devices?   uint32
         +--rw beams:antenna
            +--rw beam-count   uint8

The notation is RFC 8340's: `rw` is a setting, `ro` is state, `?` is optional, `*` is a list with its
`[keys]`, `!` is a presence container, and `(name)` is a choice or a case. Here `=` also gives the
default, `{when}` marks a node that depends on other settings, and `module:` marks one that another
module added.

A feature list has entries such as `beams:beamforming`, `beams:*` or `*`, separated by lines, blanks
or commas, and `#` begins a comment. `--enable ENTRY` adds one from the command line. **A feature
that isn't listed is off.**

A `mandatory true` choice with none of its fields present is printed with a warning, since no
configuration can satisfy it. Usually a feature is missing from the list.

## Modules that are only imported

Every supplied module counts as implemented. If the device only borrows a module's groupings, mark it
with `--import-only NAME`, or `-i NAME`, which can be repeated. That covers its submodules too. Its own
nodes, and those that its top-level augments add, are absent with all that's under them, and its
deviations are ignored. Its groupings still serve other modules, and the feature list still decides
its features.

    $ out/yangtree -f example/indoor-unit.features example/*.yang -i beams --explain antenna
    /radio:cell/beams:antenna is absent
      because it belongs to beams, which is only imported
      defined as container antenna (example/beams.yang:13)
      brought in by augment /radio:cell (example/beams.yang:11)

## Explaining a field

    $ out/yangtree -f example/indoor-unit.features example/*.yang --explain /cell/beacon/power
    /radio:cell/beacon/power is present
      defined as leaf power (example/ran-common.yang:9)
      brought in by uses common:transmitter (example/radio.yang:19)
      type int8 (-10..40) (example/ran-common.yang:10)
      units dBm (example/ran-common.yang:11)
      default 5 (example/radio.yang:20)
      default was refined from 20 to 5 (example/radio.yang:20)

    $ out/yangtree example/*.yang --enable beams:beamforming --explain interval
    /radio:cell/beams:antenna/tracking/interval is absent
      because its ancestor /radio:cell/beams:antenna/tracking needs if-feature "tracking" (example/beams.yang:16)
        beams:tracking isn't in the device's feature list
      defined as leaf interval (example/beams.yang:17)
      brought in by augment /radio:cell (example/beams.yang:11)

A path without a leading slash may start anywhere, and every field that it fits is explained. Module
names, choices, cases and list keys such as `[id='1']` are optional.

The exit code is 0 for an answer, 1 for a mistake in a module or a feature list, 2 for a wrong command
line or an unreadable file, 3 if the output was lost, and 4 if no module defines a path to explain.

## When two modules deviate one node

Two modules may deviate the same property of a node if they make the same changes to it, in the same order.
The changes shown are those of the first module by name.

- **These differences are ignored:** blanks in a `range` or `length`, any `description` or `reference`, and
  a `replace` that only repeats its own module's last change to that property.
- **Each `must` and `unique` is a property of its own.** Two that are added count as one just when they're
  spelled the same and each prefix in them, even inside quotes, means the same in both. Otherwise the node
  gets both. A `delete` matches by spelling alone.
- **Defaults go by the field's type,** after deviations and through its typedefs, with or without `--types`.
  For most types, and for a choice, their exact text is compared. For an identityref, an
  instance-identifier, a union or a leafref, whatever looks like a prefix or the module's own identity is
  compared by what it refers to. So is a default whose type can't be followed, as when its typedef's module
  wasn't supplied, and that causes no warning or mistake of its own. **For those fields, equal strings such
  as `"dev:830"` can conflict, and `"r:830"` can agree with `"radio:830"`.**
- **A choice's defaults agree when their text is the same, even if they name different cases.** The first
  module's case is then the default.

## Letting a module take precedence

Two modules that deviate the same property of a node in different ways are refused. To have one of them
win, such as your site's limits over a vendor's, name it with `--prefer NAME`, or `-p NAME`. That covers
its submodules too. Where it deviates a node, the other modules' deviations of that node are set aside,
whichever properties they touch, apart from `config` and `not-supported`. `--explain` names each deviation
that had something set aside.

    $ out/yangtree example/*.yang example/site/licence.yang --prefer licence --explain data/power
    /radio:cell/data/power is present
      defined as leaf power (example/ran-common.yang:9)
      brought in by uses common:transmitter (example/radio.yang:17)
      units dBm (example/ran-common.yang:11)
      default 20 (example/ran-common.yang:12)
      type int8 (0..20) (example/site/licence.yang:10)
      type was deviated from int8 (-10..40) to int8 (0..20) (example/site/licence.yang:9)
      the deviation at example/indoor-unit.yang:8 was set aside by --prefer

So a preferred `add` or `delete` is checked against the node as it was before any deviation. Every other
node is deviated as usual, even one above or below. The option can be repeated, and preferred modules
rank equally, so a conflict between two of them is still refused.

**The tree can then show a value that the device refuses.** If you only replace a default, the vendor's
narrower range is set aside too. So each set-aside property that no preferred module deviates on that node
gets a warning at its line, such as `--prefer drops this type of /radio:tx/power`. Each `must` and `unique`
is a property of its own, and an absent node gets no warning.

Another module's `config` is set aside only if a preferred module deviates that node's `config` too, and
then the nodes below inherit the preferred one. Otherwise it's applied, and can conflict, as without the
option.

**A preference never brings back a node that another module declares `not-supported`.** The device
doesn't have it, so it stays absent, and `--explain` gives that deviation as the reason.

## What a setting accepts

With `--types`, or `-t`, each leaf and leaf-list shows its effective type in place of the written one.
That's the built-in type that its typedefs lead to, after refines and deviations, with the nearest range,
length or list of values, and then its `[units]` and its default. A mandatory leaf, a list's key and a
leaf-list with `min-elements` above 0 inherit no default. A union shows each member, and inherits nothing
from them.

    $ out/yangtree --types example/types/carrier.yang
    module: carrier
      +--rw gain?      int8 (-30..23) [dBm] = 10
      +--rw spacing?   enumeration (khz15, khz30) = khz30
      +--rw clock?     identityref (carrier:gnss, carrier:ptp)

A value is left out if one of its `if-feature`s fails, or if it's an identity of a module that's only
imported. Such a module still lends its typedefs. `--explain` gives each reason.

    $ out/yangtree --types example/types/carrier.yang --explain spacing
    /carrier:spacing is present
      defined as leaf spacing (example/types/carrier.yang:23)
      type spacing (example/types/carrier.yang:23)
      accepts enumeration (khz15, khz30) = khz30
      through typedef spacing (example/types/carrier.yang:13)
      without khz120, because it needs if-feature "fr2" (example/types/carrier.yang:17)

A default that isn't among an enumeration's listed values, or is a plain decimal number outside the range
shown, is printed with a warning. Unions aren't checked. A typedef or a base that its module doesn't
define is a mistake, and so is a loop of them.

It doesn't follow:
- a leafref, which is shown as `-> path`
- patterns, which aren't shown, so a string may accept less than its row suggests
- the type of an absent field
- a name into a module that wasn't supplied. That gets one warning, and the row shows the last name
  reached, with what was found on the way. An identity that's derived only by way of such a module isn't
  listed, and gets no warning, so supply every module that defines identities.

## The subset

It reads YANG 1.0 and 1.1: imports, submodules, every kind of data node, rpcs, actions, notifications,
groupings, `refine`, `augment`, `if-feature` expressions and all four kinds of `deviate`.

It isn't a validator. Without `--types`, types are shown as they're written, and their names aren't
checked. With it, nothing checks that a type only narrows its typedef. `when` and `must` are shown by
`--explain`, but not evaluated. Extensions are skipped, but one that its module doesn't define is refused
as a typo, unless that module wasn't supplied.

## What's proved, and what's tested

The proofs are about what the tool decides between reading and printing. These jobs are only tested, for
all the rules below:
- **Reading** the options, the modules and the feature list, including paths and `if-feature` expressions,
  and finding the definition that each name refers to.
- **Expanding** everything that's written into a node, in the right place and the right module.
- **Printing** the rows, explanations, warnings and mistakes, with the right words, order, file and line.
- **Accepting** a valid model, and refusing a wrong one.

What's proved about the tree:
- **Which nodes appear.** A node appears just when its own feature conditions and all its ancestors' hold,
  and none of those nodes is `not-supported` or belongs to a module that's only imported. An implied case,
  input or output also has to hold something.
- **Why a node is absent.** `--explain` finds just the nodes on its path that rule it out. Turning those
  into "present" or "absent" and the reasons is only tested, and so is finding the nodes that you asked
  about.
- **No `if-feature` is lost.** One on a node, a use, an augment or a refine is a condition for each node
  that the statement defines, adds or names. That a node gets no other conditions is only tested.
- **Which features are on.** A feature is on just when it's listed, by name or by a wildcard, and its
  prerequisites hold. Those include every `if-feature` in its definition. That it has no others is only
  tested.
- **Refines stay in their use.** A use's refines change only the nodes that their paths name. Each path is
  checked on every run, and refused if it leads outside its use, so a use never changes a node that was
  already in the tree. What a refine does to its node, and that later uses start from the unrefined
  grouping, are only tested.
- **Empty choices.** A choice counts as empty just when the tree shows nothing in it but cases and choices.
  That just the present, mandatory ones get the warning is only tested.

About deviations:
- **They change only the nodes that they name.** A node's own properties change only if an implemented
  module deviates it, and no node is added or moved. A node counts as `not-supported` just when an
  implemented module says so, whichever modules are preferred. What `add`, `replace` and `delete` do, and
  which deviations conflict, are only tested. So is the rest of ignoring a module that's only imported: that
  its deviations cause no refusal, and don't touch a node that an implemented module also deviates.
- **Which give way to `--prefer`.** Among implemented modules, a deviation gives way just when its module
  isn't preferred and a preferred one deviates the same node. Its `config` stands just when no preferred
  module deviates that node's `config`. Just those, and the deviations that don't give way, are applied and
  checked for conflicts. That every other node keeps the same properties of its own as without the option is
  only tested, and so is that preferring a module with no `config` leaves the same fields writable.
- **Each one that gives way is recorded** on its node as set aside, unless all that it says stands: a
  `config`, or a `not-supported` that's kept as a reason for the node's absence. An explanation has a line
  for each one that its node records as set aside. Which `not-supported` is kept, that a deviation which
  stands whole isn't named, and that the records reach the explanation, including an implied case's, are
  only tested.
- **Which properties are dropped.** On a node that a preferred module deviates, a property other than
  `config` counts as dropped just when no preferred module deviates it there. Of those, just the ones on
  present nodes get a warning. Gathering the properties, telling which are the same, and handing the dropped
  ones on to the warnings are only tested.

About `--types`:
- **Which values are listed.** An enum or a bit is listed just when the nearest list has it and its
  conditions hold in every list along the typedefs. A derived identity is listed just when its module is
  implemented and its own conditions hold. Every other value is given a true reason. Gathering the lists and
  the derived identities is only tested, and so are ranges, units, defaults and the warnings.
- **Fields don't affect each other.** Types are followed for just the leaves and leaf-lists that appear.
  What one accepts is worked out from that field, the modules and the features. No other node counts,
  except that its list may make it a key.
- **Rows are picked and ordered by the same rule** with or without `--types`. That the two runs then print
  the same rows is only tested.

About a whole run:
- **Order doesn't matter.** The same module files, `--import-only` names and `--prefer` names in any order
  give the same tree, explanations and warnings, or the same mistake. That renaming the files doesn't change
  the tree is only tested.
- **A mistake never leaves part of a tree.** No tree or explanation is printed until all of it has been
  worked out, and a mistake that's found in a module or a feature list exits with 1.

The tests go beyond written examples in four ways:
- **A plain model** (src/model.tests) gives the exact tree, the warnings about keys, default cases,
  mandatory choices and prerequisites, and each field's causes of absence, for generated modules
  (src/generator.tests). Those have submodules, shuffled prefixes, prerequisites, lists, choices,
  operations, nested groupings, refines, augments and deviations, and are tried with and without
  `--import-only`. `when`, `must`, `status`, revisions and the rest of an explanation have only examples.
  A second model (src/type_model.tests) gives what each leaf accepts, the lines that explain it and the
  warnings about defaults, for generated typedefs, scopes, ranges, enumerations, bits, identities, unions
  and deviations. Lengths, leafrefs, missing modules and mistakes in types have only examples.
  A third (src/prefer_model.tests) edits generated deviations as one would by hand, and `--prefer` has to
  give the same tree, explanation or refusal, name what was taken out, and warn of just what's dropped.
- **Wrong modules.** A mistake that's planted on a line of a generated module has to be reported at that
  line. A module that's cut off has to be refused, and any other damage has to give an answer, or else
  just a file and a line.
- **Laws.** Two modules' deviations have to agree just when they name the same things, and repeating or
  swapping them has to change nothing. src/agreement.tests draws rules, defaults of each kind of type, and
  runs of changes with blanks, notes and repeats, and checks which agree. Any text has to be read back,
  however it's quoted.
- **The built tool** runs on a model of 200,000 nodes, and at the deepest nesting that's allowed.

It isn't proved that the tool never crashes, and the proofs cover only runs that don't. Nothing limits a
tree's size, so a few dozen groupings that each use the last one twice can use up time or memory, and so
can such unions under `--types`. The models and the tool share one reading of RFC 7950, and none has been
compared with another YANG tool.
