# Notes

## Rules that must always hold
1. One of my nodes lies below another afterward exactly when it did before.
2. Every pair in the result has one join and one meet, and those are what the queries answer.
3. No node is added that could be left out. If my hierarchy was complete, nothing is added.
4. The edges that I get back from `edges` are all the direct ones, and no others.
5. A new node's description says truly which of my nodes lie above and below it.
6. I get the whole hierarchy if it fits my limit. If it doesn't, or my edges have a cycle, or a
   change is refused, I get an error and no hierarchy.
7. A node from a different hierarchy is refused, and isn't taken for one of this one's. That goes
   for naming or unnaming it, and for asking what it became, too.
8. A revised hierarchy is the completion of its stated edges and originals, and keeps every rule of
   one. Completing its two saved lists gives the same names, order and descriptions.
9. A revision leaves my old hierarchy as it was.
10. Naming and unnaming, of any number of nodes at once, change only names. No node appears,
    vanishes or merges with another, and counterparts keep their order, joins and meets. So if a
    node wouldn't be there without its name, unnaming it is refused.
11. If I name added nodes and then unname them, I have the labels, order and descriptions that I
    began with.
12. Stating implied edges adds little more to the time of completing than it takes to read them.

## Other rules
These are the ones that neither SPEC.md nor README.md gives.

Of completing:
- An empty graph stays empty.
- "a is an a" is a cycle, and is refused like any other.
- If there are several cycles, the error names one, with no name twice. It may not be the shortest.
- Names are compared byte for byte, and any text is a name, even an empty one.
- Labels needn't be unique. The nodes below `Arts & Crafts` and `Toys`, and below `Arts` and
  `Crafts & Toys`, have the same label, and an original may be named `(top)`.
- An original node can be described too, and its description leaves out the node itself.
- `nodes()` lists the originals first, each before its ancestors, and then the added nodes.
  `fresh()` keeps that order.
- A small edit to an ordinary hierarchy shouldn't make it much slower, whatever the order of its
  edges. That covers a common root, and more nodes that are below thousands of others. Not every
  graph has to be quick, but README.md has to name the kinds that are known to be slow.

Of revisions:
- Nodes that are named together count each other as originals when they gain their edges.
- Of two namings that clash, the later is refused, even if it only repeats the earlier. A name isn't
  free for a naming because an unnaming or another change frees it.
- A node can be named and unnamed in one revision, but not unnamed and then named.
- Whether a node needs its name is judged in the old hierarchy, whatever later changes would do.
- A refusal's `names` are the change's own. For `:already_named` and `:name_needed`, the name that
  the node has comes first. So for `:not_named` there are none.
- Naming a node that has a name is refused for that reason, even if the new name is taken too.
- Renaming an unknown name is refused for that reason, even if the new name is the same, or is
  taken.
- Unlinking an unknown name is refused as an edge that isn't stated.
- An original stays when its last edge is unlinked.
- A naming or unnaming of another hierarchy's node panics, even if some other change would have been
  refused.
- Removing b from a→b and b→a leaves a→a. That's a cycle, unless a later change takes it away.
- A removed original has no counterpart even if its name is used again.
- A node that's named and then removed has no counterpart. That doesn't cost the added nodes below
  it theirs, since the old hierarchy didn't describe them by it.
