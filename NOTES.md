# Notes

There are no open questions.

## Rules that must always hold

The tree:
1. Refining one use of a group never changes another use.
2. A field appears only when its own feature conditions and all its ancestors' conditions hold, and the
   device declares neither it nor any ancestor unsupported.
3. A module that's only imported never puts a node of its own in the tree, and its deviations never
   change the tree.
4. No field goes missing without a reason: it's in the tree, or `--explain` says what took it out.
5. The order of the modules and of the `--import-only` and `--prefer` options never changes the tree.
6. If the modules can't be expanded, the user gets the file and line at fault, and never part of a tree.

Types:

7. A value is listed only when all its feature conditions hold, and every value left out has its reason
   in `--explain`.
8. Narrowing one field's type never changes what another field accepts.
9. `--types` never adds, removes or moves a row.

Deviations:

10. Preferring a module never changes a node that it doesn't deviate, or which fields are writable, except
    by a `config` that it deviates itself, which the nodes below inherit.
11. No implemented module's deviation is dropped unnoticed. One that's set aside is named in its node's
    explanation. On a present node, each property is applied, agrees with one that is, gives way to a
    preferred module's deviation of that property, or gets a warning.
12. Whether two plain text or enumeration defaults agree never depends on a module's prefixes or
    identities.

## Other rules

These are the rules that neither SPEC.md nor README.md gives.

### Files and modules
- Modules and feature lists have to be UTF-8. Any other byte is a mistake at its line, even in a comment.
  A line ends with LF or CR LF, so a comment runs on past a lone CR.
- An imported module may be left out, unless a grouping, a feature or a target is needed from it. A
  submodule and its module have to be supplied together.
- A module may be supplied twice if the text is the same. Two versions of it are refused. An import that
  asks for another revision gets a warning, and uses the one supplied.
- An `--import-only` or `--prefer` name that isn't a supplied module's, even a submodule's, is ignored
  with a warning. Giving a name twice is the same as giving it once.
- An unknown or misplaced statement is refused, even if it's a use or an augment that misplaces it.
  That includes an action or a notification at any depth below another, or below an rpc.
  Names and paths in a grouping that's never used aren't checked.
- Siblings can't share a name, even if their features exclude each other.
- Statements, uses, `if-feature` expressions or, with `--types`, unions that nest deeper than 1,000
  levels are refused, so that they can't overflow the stack. Top-level augments may still build a deeper
  tree.

### Features
- With no feature list, a setting that needs `not` a feature is shown.
- A listed feature whose own `if-feature` fails gets a warning, unless a wildcard listed it.
- A feature list's entry is refused if its module has no such feature, and ignored with a warning if
  its module wasn't supplied. A submodule's features are listed under its module's name.

### The tree and its warnings
- Modules are printed by name, each followed by its submodules' nodes. A module with no nodes on the
  device gets no heading. Added nodes follow their target's own, in the order of their modules' names.
- An outer use's refine overrides an inner one's, and a deviation overrides both.
- A node's own `status` wins over that of its use or augment, even if theirs is `obsolete`.
- Everything under `config false` is read-only, even if it says `config true`.
- A list whose key is absent, or a choice whose default case is, is printed with a warning. An implied
  case that's left out for being empty counts as absent.
- The warning about an empty mandatory choice is at the `mandatory` that stands after refines and
  deviations. Any node but a case or a choice is a field. It's the same for a choice that never had a
  field, and for one in state data, an operation or another choice.

### Explanations
- An implied input or output that's left out for being empty counts as present. `--explain` says why the
  tree leaves it out, and it gets the warnings of `--prefer`.
- What's inside a skipped extension isn't defined, and `--explain` doesn't mention the extension.
- A run of blanks in a property other than a default is shown as one, even inside quotes, and a type that
  was changed is named without its values.

### Modules that are only imported
- Their nodes have to expand, so what they need must be supplied. Their deviations have to be well-formed
  statements, but their paths aren't read.
- `--explain` says "only imported" once, of the highest node on the path that belongs to such a module,
  even an implied case. That comes before the node's other reasons.
- Such a module sets nothing aside, even if it's preferred, and its deviations aren't named as set aside.

### Types
- `--types` follows every present field's type, with its warnings and mistakes, even if `--explain` asks
  about other fields.
- A typedef that's reached is a mistake if it has no `type`. So is a typedef or an identity that's
  reached and is defined twice in one scope. A built-in type's bare name never means a typedef.
- An identityref reaches its bases, what's derived from any of them, and all that those are based on.
  Trouble in any other identity is ignored. An identity is listed even if one that it's derived from is
  left out.
- If the module of an identityref's own base wasn't supplied, it's shown as `identityref`, with no list.
  If it's the module of an identity's base, the list is still shown. Both get the warning.
- A value that a nearer list adds, which YANG forbids, is listed. If it's left out, its reason comes
  after those of the further lists' values.
- Each member of a union gives its own `without` lines, even if another member lists the value or has
  the same line.
- A mandatory leaf gets no warning for being left with no value to accept.
- When a default is checked, a `min` or `max` that stays is the limit of the built-in integer type. For
  any other type it rules nothing out. A whole number with a leading zero is octal, except in a
  `decimal64`, and so isn't checked. Nor are lengths, bits or identities.

### Deviations
- `deviate replace` may set a property that wasn't written, since it may have come from a typedef or a
  parent. `deviate add` can't overwrite one, and `deviate delete` has to match it. A `must` or a `unique`
  can be added or deleted, but not replaced.
- A module can't conflict with itself. If it replaces a property twice, the later one stands.

### When two modules agree
- When types are compared, names go by what they refer to, so two modules' own typedefs differ even if
  they look alike.
- One module's `add` and another's `replace` differ, even with the same value.
- A `replace` is also ignored after its own module's `add` of the same values, unless it takes away a
  leaf-list's other defaults. A `replace` with several defaults is one change.
- In a `must` or a `unique`, any name before a single colon counts as a prefix, and one that neither
  module declares means the same in both.
- A `delete` of a `must` or a `unique` conflicts with another module's `add` of that spelling. Under
  `--prefer`, either gives way to the other with no warning.

### Preferred modules
- What `--prefer` sets aside includes changes that agree with the preferred module's. Their paths have to
  lead to the node, but what they'd do to it isn't checked. A `config` that stands is applied and checked
  even if the node is absent.
- A `not-supported` is set aside only if a preferred module declares the same node not supported. If one
  that stands shares its deviation with properties that are set aside, `--explain` names the deviation
  both as a reason and as set aside.
- `--explain` names what was set aside even if the node is absent. An implied case's path means its
  field, so what was set aside on the case is named in that field's explanation. An empty `deviate` has
  nothing to set aside, so it isn't named.
- Each statement that `--prefer` drops gets its own warning, even if `--explain` asks about other fields.
