# Notes

## Open questions
- **Does an empty file connect by its name, or by a link?** SPEC.md says that empty files connect
  nothing, and that's taken at its word. An empty file isn't an example: it's listed as ignored, has
  no group, doesn't count toward a split's size and is never moved.
- **Where does a label come from?** SPEC.md doesn't say. It's the first folder below the split,
  unless the user gives a rule for it.
- **What are the intended sizes?** They're counts of examples, not of bytes. They're today's sizes,
  unless the user gives proportions.
- **What is one leak?** A group of n examples has some n² pairs across the divide. So each example
  outside its group's earliest split is one leak, whose other end is the nearest example in that split.

## Rules that must always hold
1. The proposal never puts two connected examples in different splits, however many steps join them.
2. No leak is missed, and each comes with a chain of files in which every step's reason is true.
3. Two files are called identical only when every byte has been compared.
4. An empty file connects nothing.
5. Each proposed split is near its intended size: never further off than the largest group's size.
6. A survey that couldn't read something says so, and never passes as clean.
7. The survey changes none of my files.
