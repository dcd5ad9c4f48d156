# Notes

## Open questions about the spec
- **What does the size limit count, and how large is it?** The spec gives no number. Here it's
  `max_nodes`, the number of nodes in the result, original and added together. The caller sets it,
  and it's 100,000 by default. A result of exactly that size is allowed.
- **Does an empty graph get a node?** The textbook completion has one. But the spec says that nothing
  is added if every pair already has a join and a meet, and an empty graph has no pairs. So it stays
  empty, and has no top or bottom.
- **Is "a is an a" a cycle?** Here it is, and it's refused like any other.
- **Should the size limit bound time and memory too?** Here it only counts nodes, and a graph within
  it can take minutes or gigabytes (README.md). The alternative is a second limit, on work, with an
  error of its own. That would refuse some hierarchies that fit `max_nodes`, which changes rule 6.
- **Do labels have to be unique?** Here they needn't be. The nodes below `Arts & Crafts` and `Toys`,
  and below `Arts` and `Crafts & Toys`, have the same label, and an original may be named `(top)`.
  Their `Node`s and descriptions differ. The alternative is to quote such names, but then an
  original's label wouldn't always be its name.

## Rules that must always hold
1. One of my nodes lies below another afterward exactly when it did before.
2. Every pair in the result has one join and one meet, and those are what the queries answer.
3. No node is added that could be left out. If my hierarchy was complete, nothing is added.
4. The edges that I get back are all the direct ones, and no others.
5. A new node's description says truly which of my nodes lie above and below it.
6. I get the whole hierarchy if it fits my limit. If it doesn't, or my edges have a cycle, I get an
   error and no hierarchy.
7. A node from a different hierarchy is refused, and isn't taken for one of this one's.

## Other rules
- Names are compared byte for byte, and any text is a name, even an empty one.
- If there are several cycles, the error names one, which may not be the shortest.
- A graph that has a cycle and is also too large is reported as a cycle.
- An original node can be described too, and its description leaves out the node itself.
- `nodes()` lists the originals first, each before its ancestors, and then the added nodes.
