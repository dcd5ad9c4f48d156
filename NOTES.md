# Notes

## Open questions about the spec
**Is one more slow removal acceptable?** You accepted that removals may be slow where all the implied
edges are stated. They're also slow along a long line whose nodes each state a different few dozen, as
README.md shows. For now that counts as the same exception.

## Rules that must always hold
1. One of my nodes lies below another afterward exactly when it did before.
2. Every pair in the result has one join and one meet, and those are what the queries answer.
3. No node is added that could be left out. If my hierarchy was complete, nothing is added.
4. The edges that I get back from `edges` are all the direct ones, and no others.
5. A new node's description says truly which of my nodes lie above and below it.
6. I get the whole hierarchy if it fits my limit. If it doesn't, or my edges have a cycle, I get an
   error and no hierarchy.
7. A node from a different hierarchy is refused, and isn't taken for one of this one's. That goes for
   naming or unnaming it, and for asking what it became, too.
8. Naming added nodes, any number at once, changes only names. No node appears or vanishes, and
   counterparts keep their order, joins and meets.
9. A revised hierarchy is the completion of its stated edges and originals, and keeps every rule of
   one. Completing its two saved lists gives the same names, order and descriptions.
10. A revision leaves my old hierarchy as it was. If it fails, I get no new one.
11. Unnaming, any number at once, changes only names. Counterparts keep their order, joins and meets,
    and nothing is fresh.
12. If I name added nodes and then unname them, I have the labels, order and descriptions that I began
    with.
13. Unnaming never merges nodes. If a node wouldn't be there without its name, unnaming it is refused.
14. Stating implied edges adds little more to the time of completing than it takes to read them.

## Other rules
- The size limit is `max_nodes`, the number of nodes in the result, original and added together. It's
  100,000 by default, and a result of exactly that size is allowed.
- The limit counts only nodes. It doesn't bound time or memory.
- The two saved lists don't hold the limit. It has to be passed again on reloading.
- A small edit to an ordinary hierarchy shouldn't make it much slower, whatever the order of its edges.
  That covers a common root, and more nodes that are below thousands of others. Not every graph has to
  be quick, but README.md names the kinds that are known to be slow.
- An empty graph stays empty, and has no top or bottom.
- "a is an a" is a cycle, and is refused like any other.
- Labels needn't be unique. The nodes below `Arts & Crafts` and `Toys`, and below `Arts` and
  `Crafts & Toys`, have the same label, and an original may be named `(top)`.
- Names are compared byte for byte, and any text is a name, even an empty one.
- If there are several cycles, the error names one, which may not be the shortest.
- A graph that has a cycle and is also too large is reported as a cycle.
- An original node can be described too, and its description leaves out the node itself.
- `nodes()` lists the originals first, each before its ancestors, and then the added nodes.

Of revisions:
- Namings take their turns first, in the order listed. So of two that clash, the later is refused,
  even if it only repeats the earlier. A name isn't free for a naming because a later turn frees it.
- Unnamings take their turns next, in the order listed, and before all other changes. So a node can be
  named and unnamed in one revision, but not unnamed and then named.
- A node needs its name if it has just one parent, or just one child, or is the only node. That's
  judged in the old hierarchy, counting added nodes, whatever later changes would do.
- Naming a node that has a name is refused for that reason, even if the new name is taken too.
- Renaming an unknown name is refused for that reason, even if the new name is the same, or is taken.
- Unlinking an unknown name is refused as an edge that isn't stated. An original stays when its last
  edge is unlinked.
- A naming or unnaming of another hierarchy's node panics, even if some other change would have been
  refused.
- Naming and then unnaming can leave an implied edge stated, which a later unlink of other edges
  doesn't take away.
- A removal or unnaming states an edge for every pair of a child and a parent. The size limit doesn't
  bound those.
- Removing b from a→b and b→a leaves a→a. That's a cycle, unless a later change takes it away.
- A node that's named and then removed has no counterpart. That doesn't cost the added nodes below it
  theirs, since the old hierarchy didn't describe them by it.
- Two hierarchies take each other's nodes if each index has the same name and parents in both,
  whatever their stated edges and limits. A revision's old and new ones may happen to be such a pair,
  as when two names are swapped. Only the counterpart says what an old node became.
- A revision should take about as long as completing its result, even with thousands of changes.
  The exceptions are the three kinds of slow revision that README.md lists, which are accepted. One is
  removing many nodes where all the implied edges are stated.
- Thousands of unnamings should cost about what thousands of removals do.
