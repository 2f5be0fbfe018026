# Notes

## Open questions
- Should a choice's defaults agree if they're spelled alike but name different cases? If two modules that
  call themselves `dev` each add a case `auto`, and each sets `default dev:auto`, they agree for now, since
  the ticket compares a choice's exact text. The first module's case is then the default.

## Rules that must always hold
1. Refining one use of a group never changes another use.
2. A field appears only when its own feature conditions and all its ancestors' conditions hold.
3. The order of the modules and of the `--import-only` and `--prefer` options never changes the tree.
4. A field that the device declares unsupported never appears, and nor does anything under it.
5. No field goes missing without a reason: it's in the tree, or `explain` says what took it out. That
   includes every field that marking a module as only imported takes out.
6. If the modules can't be expanded, I get the file and line at fault, and never part of a tree.
7. A module that's only imported never puts a node of its own in the tree, and its deviations never
   change the tree.
8. A value is listed only when all its feature conditions hold, and every value left out has its reason
   in `--explain`.
9. Narrowing one field's type never changes what another field accepts.
10. `--types` never adds, removes or moves a row.
11. Preferring a module never changes a node that it doesn't deviate, except that the nodes below
    inherit a `config` that it deviates itself.
12. Every deviation that's set aside is named in its node's explanation.
13. Preferring a module that deviates no `config` never changes which fields are writable.
14. No implemented module's deviation of a present node is dropped unnoticed: each property is applied,
    agrees with one that is, gives way to a preferred module's deviation of that property, or gets a
    warning.
15. Whether two plain text or enumeration defaults agree never depends on a module's prefixes or
    identities.

## Other rules
- The spec's "declared exceptions" are `deviation` statements, in modules that are supplied with the rest.
- With no feature list, no feature is on, so a setting that needs `not` a feature is shown.
- Modules are printed by name, each followed by its submodules' nodes. A module with no nodes on the
  device gets no heading. Added nodes follow their target's own, in the order of their modules' names.
- An imported module may be left out, unless a grouping, a feature or a target is needed from it. A
  submodule and its module have to be supplied together.
- A module may be supplied twice if the text is the same. Two versions of it are refused, even if it's
  only imported. An import that asks for another revision gets a warning, and uses the one supplied.
- The nodes of a module that's only imported still have to expand, so what they need must be supplied.
  Its deviations have to be well-formed statements, but their paths aren't read.
- Other modules may augment or deviate those nodes, by the usual rules. What they add there is absent.
- `--explain` says "only imported" once, of the highest node on the path that belongs to such a module,
  even an implied case. That comes before the node's other reasons.
- An `--import-only` or `--prefer` name that isn't a supplied module's, even a submodule's, is ignored
  with a warning. Giving a name twice is the same as giving it once.
- A listed feature whose own `if-feature` fails is off, with a warning unless a wildcard listed it.
- A feature list's entry is refused if its module has no such feature, and ignored with a warning if
  its module wasn't supplied. A submodule's features are listed under its module's name.
- Modules and feature lists have to be UTF-8. Any other byte is a mistake at its line, even in a comment.
  A line ends with LF or CR LF, so a comment runs on past a lone CR.
- An unknown or misplaced statement is refused, even if it's a use or an augment that misplaces it.
  That includes an action or a notification at any depth below another, or below an rpc.
  Names and paths in a grouping that's never used aren't checked.
- Siblings can't share a name, even if their features exclude each other.
- An outer use's refine overrides an inner one's, and a deviation overrides both.
- `deviate replace` may set a property that wasn't written, since it may have come from a typedef or a
  parent. `deviate add` can't overwrite one, and `deviate delete` has to match it.
- When two modules' types are compared, names go by what they refer to, so their own typedefs differ even
  if they look alike. One module's `add` and another's `replace` differ, even with the same value.
- A `replace` also counts as a repeat after its own module's `add` of the same values, unless it takes away
  a leaf-list's other defaults. A `replace` with several defaults is one change.
- What `--prefer` sets aside includes changes that agree with the preferred module's. Their paths have to
  lead to the node, but what they'd do to it isn't checked. A `config` that stands is applied and checked
  even if the node is absent. An empty `deviate` has nothing to set aside, so it isn't named.
- Each statement that `--prefer` drops gets its own warning, even if `--explain` asks about other fields.
  An implied input or output that's left out of the tree is present, so it gets them too.
- A `not-supported` is set aside only if a preferred module declares the same node not supported. If one
  that stands shares its deviation with properties that are set aside, `--explain` names the deviation
  both as a reason and as set aside.
- A module that's both preferred and only imported sets nothing aside. An imported module's deviations
  are ignored, and aren't named as set aside.
- `--explain` names what was set aside even if the node is absent. An implied case's path means its
  field, so what was set aside on the case is named in that field's explanation.
- Each `must` and each `unique` counts as a property of its own. It can be added or deleted, but not
  replaced. Any name before a single colon in it counts as a prefix, and one that neither module declares
  means the same in both.
- A `delete` matches a `must` or `unique` by its spelling alone. So it conflicts with another module's
  `add` of that spelling, and under `--prefer` either gives way to the other with no warning.
- A node's own `status` wins over that of its use or augment, even if theirs is `obsolete`.
- Everything under `config false` is read-only, even if it says `config true`.
- A case, an input or an output that was only implied is left out of the tree when it's empty.
  `--explain` calls such an input or output present, and says why the tree leaves it out.
- A list whose key is absent, or a choice whose default case is, is printed with a warning. An implied
  case that's left out counts as absent.
- A choice that's present and `mandatory true`, after refines and deviations, gets a warning at that
  statement if none of its fields is present. Any node but a case or a choice is a field. It's the same
  for a choice that never had a field, and for one in state data, an operation or another choice.
- Statements, uses, `if-feature` expressions or, with `--types`, unions that nest deeper than 1,000
  levels are refused, so that they can't overflow the stack. Top-level augments may still build a deeper
  tree.
- `--types` follows every present field's type, with its warnings and mistakes, even if `--explain` asks
  about other fields.
- A typedef that's reached is a mistake if it has no `type`. So is a typedef or an identity that's
  reached and is defined twice in one scope. A built-in type's bare name never means a typedef.
- An identityref reaches its bases, what's derived from any of them, and all that those are based on.
  Trouble in any other identity is ignored.
- If the module of an identityref's own base wasn't supplied, it's shown as `identityref`, with no list.
  If it's the module of an identity's base, the list is still shown. Both get the warning.
- An identity is listed even if one that it's derived from is left out.
- A value that a nearer list adds, which YANG forbids, is listed. If it's left out, its reason comes
  after those of the further lists' values.
- Each member of a union gives its own `without` lines, even if another member lists the value or has
  the same line.
- When a default is checked, a `min` or `max` that stays is the limit of the built-in integer type. For
  any other type it rules nothing out. A whole number with a leading zero is octal, except in a
  `decimal64`, and so isn't checked. Nor are lengths, bits or identities.
