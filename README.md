# yangtree

Prints the settings tree that one device supports. It expands YANG modules through their groupings,
refines and augments, applies the device's deviations, and leaves out what its features don't allow.
It can also say where any field came from, or why it's absent.

Build it with `stet release -o out/yangtree`.

## Printing the tree

Name every module, submodule and deviation module, in any order, and the device's feature list.

    $ out/yangtree --features example/indoor-unit.features example/*.yang
    module: radio
      +--rw cell* [id]
         +--rw id   uint16
         +--rw (duplex)?
         |  +--:(tdd-pattern)
         |     +--rw tdd-pattern?   string
         +--rw data
         |  +--rw power?         int8 (0..23) = 20
         |  +--rw sleep-after?   uint16
         +--rw beacon
         |  +--rw power?         int8 (-10..40) = 5
         |  +--rw sleep-after?   uint16
         +--ro state
         |  +--ro connected-devices?   uint32
         +--rw beams:antenna
            +--rw beam-count   uint8

The notation is RFC 8340's: `rw` is a setting, `ro` is state, `?` is optional, `*` is a list with its
`[keys]`, `!` is a presence container, and `(name)` is a choice or a case. Here `=` also gives the
default, `{when}` marks a node that depends on other settings, and `module:` marks one that another
module added.

A feature list has entries such as `beams:beamforming`, `beams:*` or `*`, separated by lines, blanks
or commas, and `#` begins a comment. `--enable ENTRY` adds one from the command line. **A feature
that isn't listed is off.**

## Explaining a field

    $ out/yangtree -f example/indoor-unit.features example/*.yang --explain /cell/beacon/power
    /radio:cell/beacon/power is present
      defined as leaf power (example/ran-common.yang:9)
      brought in by uses common:transmitter (example/radio.yang:19)
      type int8 (-10..40) (example/ran-common.yang:10)
      units dBm (example/ran-common.yang:11)
      default 5 (example/radio.yang:20)
      default was refined from 20 to 5 (example/radio.yang:20)

    $ out/yangtree example/*.yang --enable beams:beamforming --explain interval
    /radio:cell/beams:antenna/tracking/interval is absent
      because its ancestor /radio:cell/beams:antenna/tracking needs if-feature "tracking" (example/beams.yang:16)
        beams:tracking isn't in the device's feature list
      defined as leaf interval (example/beams.yang:17)
      brought in by augment /radio:cell (example/beams.yang:11)

A path without a leading slash may start anywhere, and every field that it fits is explained. Module
names, choices, cases and list keys such as `[id='1']` are optional.

The exit code is 0 for an answer, 1 for a mistake in a module or a feature list, 2 for a wrong command
line or an unreadable file, 3 if the output was lost, and 4 if no module defines a path to explain.

## The subset

It reads YANG 1.0 and 1.1: imports, submodules, every kind of data node, rpcs, actions, notifications,
groupings, `refine`, `augment`, `if-feature` expressions and all four kinds of `deviate`.

It isn't a validator. Types are shown as they're written, so typedefs, identities and leafrefs aren't
followed, and an enumeration's values aren't listed. `when` and `must` are shown by `--explain`, but
not evaluated. Extensions are skipped.

## What's proved, and what's tested

Proved, for runs that don't crash:
- A node is chosen for the tree only if the feature conditions on it and on all its ancestors hold,
  and no deviation has removed any of them. Every written node that passes is chosen, and `--explain`
  finds something ruling out just those nodes that don't pass. Attaching the conditions and deviations
  to the right nodes, working out the supported features, and the printed text are only tested.
- Expanding a use of a grouping, with its refines, changes no node that was already in the tree. This
  rests on a check of every refine, which refuses a path that leads outside its own use. That later
  uses start from the unrefined grouping is tested.
- The same files in any order give the same tree, explanations and warnings, or the same mistake in a
  module. That renaming the files doesn't change the tree is only tested.

Everything else is tested: by examples, against a plain model on generated modules, and by running the
built tool on a model of 200,000 nodes.
