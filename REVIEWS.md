# Reviews

## 2027-01-07, at f15424e

**No bug found.**

I read the tool's code and ran the built tool on:
- rules that meet: refines and augments through implied cases and inputs, `--prefer` with `not-supported`
  and with `config`, conflicting deviations, and `--types` with split ranges and features
- strings and comments that look like statements, non-ASCII text and malformed ranges
- a module given twice, through a link, through a pipe, empty or cut short, the tool's own output as
  input, and a full disk
- 30,000 randomly damaged sets of modules, each in two orders and with random options. None crashed or
  depended on the order, and every refusal gave a file and a line and no tree.
- large inputs: 300,000 fields, 50,000 refines, 50,000 chained features, 20,000 identityrefs of 300
  values each, and nesting close to the limit. Each took under 5 s, and 500 `--explain` paths in the
  300,000 fields took 9 s.

There was no other YANG tool to compare with.

### For the owner to decide

These do what README.md, NOTES.md or a ticket says, or what they leave open, but could mislead a user.
Each exits with 0 and gives no warning. The worst is first.

1. **`--prefer` can make read-only fields look writable.** The vendor has
   `deviation /r:tx { deviate add { config false; } }`, and the site has
   `deviation /r:tx { deviate add { must "r:power <= 20"; } }`. These don't conflict, and without the
   option all of `tx` is `ro`. With `--prefer site`, every field in `tx` is `rw`, though the site deviates
   none of them, and `--explain power` mentions no deviation. The ticket says "Preferring a module never
   changes a node that it doesn't deviate", and NOTES.md asks whether that covers what's inherited.
   Should the vendor's `config false` stand, as its `not-supported` does, or get a warning?
2. **`--prefer` can show a range that the device doesn't have.** The vendor narrows `power` from `-10..40`
   to `0..23`, and the site only replaces its default, with 30. `--types` warns that 30 isn't accepted.
   With `--prefer site` too, the row is `int8 (-10..40) = 30` and the warning is gone. The ticket asks
   for this, and `--explain` names the deviation, but the tree gives no sign. Should setting aside a
   deviation that didn't conflict get a warning?
3. **Some defaults that a field can't accept get no warning under `--types`.** With the feature of the
   identity `nea0` off, a row reads `identityref (id:nea1) = nea0`. Likewise `bits (two) = one`, and
   `uint8 = 300` after a deviation replaces `uint16`. Should these be warned of, as enumerations are?
4. **A module that contradicts itself isn't refused.** If one module replaces the type of `power` twice,
   with the ranges `0..23` and then `0..30`, the tree shows `0..30`. Two modules that did so would be
   refused. Should one be?
5. **A typo in an identity's base hides the value.** With `identity nea2 { base alq; }` for `alg`, an
   identityref of `alg` doesn't list `nea2`, and `--explain` has no line for it. Should a base that its
   supplied module doesn't define get a warning, even if no field reaches it?
6. **A feature list whose lines end with a lone CR can be ignored whole.** `# indoor`, CR, `id:legacy`, CR
   is one comment, so the feature is off. Should a lone CR be refused?

NOTES.md also asks whether `--prefer` should bring back a node that's `not-supported`. I tried it: the node
stays absent and `--explain` says why, which is the safer answer.
