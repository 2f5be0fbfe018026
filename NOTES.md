# Notes

## Open questions
- **Which features does a device have if no list is given?** The spec doesn't say. Here it has none,
  so the tree never promises a setting that nobody said the device supports.
- **What are "declared exceptions"?** They're taken to be YANG `deviation` statements, in modules
  that are supplied with the rest.

## Rules that must always hold
1. Refining one use of a group never changes another use.
2. A field appears only when its own feature conditions and all its ancestors' conditions hold.
3. The order in which I supply modules never changes the tree.
4. A field that the device declares unsupported never appears, and nor does anything under it.
5. No field goes missing without a reason: it's in the tree, or `explain` says what took it out.
6. If the modules can't be expanded, I get the file and line at fault, and never part of a tree.
