# Reviews

Both bugs below have been fixed. The owner has had the first review's questions 1 and 2 and the second's
question 4 fixed too, and has settled the others as the program has them.

## 2027-01-07, second review, at d6f5a1b

**Two bugs found.** Both need two modules that deviate the same node. The inputs use radio.yang:

    module radio { namespace "urn:radio"; prefix r;
      leaf mode { type enumeration { enum auto; enum manual; } default manual; }
      leaf server { type string; default none; }
      list cell { key id; leaf id { type uint8; } leaf power { type int8; } } }

They also use site.yang and vendor.yang, each of this form:

    module NAME { namespace "urn:NAME"; prefix dev; import radio { prefix r; } BODY }

### Bug 1: a `must` or a `unique` is lost if another module adds a different one that's spelled the same

Give both modules this BODY, and run `yangtree radio.yang site.yang vendor.yang -x power -x cell`.

    augment /r:cell { leaf limit { type int8; } }
    deviation /r:cell/r:power { deviate add { must ". <= ../dev:limit"; } }
    deviation /r:cell { deviate add { unique "dev:limit"; } }

- **Right:** `power` has two `must`s and `cell` has two `unique`s, since one `dev:limit` is `site:limit`
  and the other is `vendor:limit`. NOTES.md says "Names are compared by what they refer to".
- **Seen:** only the site's are shown, with exit 0 and no warning. Neither explanation mentions
  vendor.yang. Renaming the vendor's prefix to `v`, which changes no meaning, brings its rules back.

### Bug 2: identical defaults can conflict, and different ones can agree

Each BODY is `deviation /r:LEAF { deviate replace { default VALUE; } }`, after anything under "Also".
Run `yangtree radio.yang site.yang vendor.yang`.

| LEAF | Site's VALUE | Vendor's VALUE | Also | Right | Seen |
|-|-|-|-|-|-|
| `mode` | `auto` | `auto` | vendor has `identity auto;` | `= auto` | refused |
| `server` | `"ntp://10.0.0.1"` | the same | site has `import ietf-ntp { prefix ntp; }` | `= ntp://10.0.0.1` | refused |
| `server` | `"dev:830"` | the same | | `= dev:830` | refused |
| `server` | `"r:830"` | `"radio:830"` | | refused | `= r:830`, exit 0, no warning |

Each refusal is `this default conflicts with the deviation at site.yang:…`, with exit 1 and no tree.
README.md and NOTES.md refuse just the modules that deviate a property "in different ways". An enum or a
string refers to nothing, so the first three pairs are the same value and the last isn't. Without the
unrelated identity, the first pair is accepted.

### What else I tried

I found no bug in:
- one prefix, typedef, grouping or feature name that means different things in a module, its submodule,
  an import and an inner scope, with refines, augments and deviations across them
- deleting a `must` of several lines that was written with tabs and CR LF
- `--explain` through top-level and nested choices, repeated names and list keys
- joined and empty options, `-`, a folder, and file names that aren't UTF-8
- 3,000 modules that augment and deviate each other, 100,000 fields on one line, 10,000 local groupings,
  5,000 fields of 2,000 enums, and a deep `if-feature` in a deep tree. Each took about 1 s or less.
  Adding 2,000 `must`s to one node took 13 s, but 500 took 0.2 s, and no real model has that many.

### For the owner to decide

The worst is first. None gives a warning.

1. **`--types` can show values that a typedef rules out.** With a typedef of `1..3|9..11`, a field with
   `range "min..max"` and `default 5` reads `uint8 (1..11) = 5`. That follows the ticket, and README.md says
   that narrowing isn't checked. Should a range that's wider than its typedef's get a warning?
2. **A mandatory leaf can be left with nothing to accept.** A missing feature leaves `enumeration ()` under
   `--types`, or a leafref to an absent leaf. Should these be warned of, as an empty mandatory choice is?
3. **`--explain` doesn't mention skipped extensions.** A leaf `delay` inside `tailf:action` "isn't
   defined", and a schema mount point is an empty container. Should it say what was skipped?
4. **The same range, written two ways, is a conflict.** Two modules that replace a type with the ranges
   `0..23` and `0 .. 23` are refused, and so are two whose ranges differ only by a `description`.
   Should they agree?
5. **An explanation can hide a difference.** `must ". != 'a  b'"` is shown with one blank in the literal,
   and a shortened list reads `type was deviated from enumeration to enumeration`. Should they be exact?

## 2027-01-07, at f15424e

**No bug found.**

I read the tool's code and ran the built tool on:
- rules that meet: refines and augments through implied cases and inputs, `--prefer` with `not-supported`
  and with `config`, conflicting deviations, and `--types` with split ranges and features
- strings and comments that look like statements, non-ASCII text and malformed ranges
- a module given twice, through a link, through a pipe, empty or cut short, the tool's own output as
  input, and a full disk
- 30,000 randomly damaged sets of modules, each in two orders and with random options. None crashed or
  depended on the order, and every refusal gave a file and a line and no tree.
- large inputs: 300,000 fields, 50,000 refines, 50,000 chained features, 20,000 identityrefs of 300
  values each, and nesting close to the limit. Each took under 5 s, and 500 `--explain` paths in the
  300,000 fields took 9 s.

There was no other YANG tool to compare with.

### For the owner to decide

These do what README.md, NOTES.md or a ticket says, or what they leave open, but could mislead a user.
Each exits with 0 and gives no warning. The worst is first.

1. **`--prefer` can make read-only fields look writable.** The vendor has
   `deviation /r:tx { deviate add { config false; } }`, and the site has
   `deviation /r:tx { deviate add { must "r:power <= 20"; } }`. These don't conflict, and without the
   option all of `tx` is `ro`. With `--prefer site`, every field in `tx` is `rw`, though the site deviates
   none of them, and `--explain power` mentions no deviation. The ticket says "Preferring a module never
   changes a node that it doesn't deviate", and NOTES.md asks whether that covers what's inherited.
   Should the vendor's `config false` stand, as its `not-supported` does, or get a warning?
2. **`--prefer` can show a range that the device doesn't have.** The vendor narrows `power` from `-10..40`
   to `0..23`, and the site only replaces its default, with 30. `--types` warns that 30 isn't accepted.
   With `--prefer site` too, the row is `int8 (-10..40) = 30` and the warning is gone. The ticket asks
   for this, and `--explain` names the deviation, but the tree gives no sign. Should setting aside a
   deviation that didn't conflict get a warning?
3. **Some defaults that a field can't accept get no warning under `--types`.** With the feature of the
   identity `nea0` off, a row reads `identityref (id:nea1) = nea0`. Likewise `bits (two) = one`, and
   `uint8 = 300` after a deviation replaces `uint16`. Should these be warned of, as enumerations are?
4. **A module that contradicts itself isn't refused.** If one module replaces the type of `power` twice,
   with the ranges `0..23` and then `0..30`, the tree shows `0..30`. Two modules that did so would be
   refused. Should one be?
5. **A typo in an identity's base hides the value.** With `identity nea2 { base alq; }` for `alg`, an
   identityref of `alg` doesn't list `nea2`, and `--explain` has no line for it. Should a base that its
   supplied module doesn't define get a warning, even if no field reaches it?
6. **A feature list whose lines end with a lone CR can be ignored whole.** `# indoor`, CR, `id:legacy`, CR
   is one comment, so the feature is off. Should a lone CR be refused?

NOTES.md also asks whether `--prefer` should bring back a node that's `not-supported`. I tried it: the node
stays absent and `--explain` says why, which is the safer answer.
