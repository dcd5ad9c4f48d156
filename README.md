# hierarchy
A Stet package that adds the fewest nodes to an is-a hierarchy so that every pair has one nearest
common ancestor (their *join*) and one nearest common descendant (their *meet*). That's the
hierarchy's Dedekind-MacNeille completion.

Add it to a project with `stet add PATH/TO/THIS/FOLDER local/hierarchy`, and then:

```stet
import local/hierarchy

fn main() {
  // Each edge is (child, parent). Cats and dogs have two equally near parents.
  h = hierarchy.complete([("cat", "mammal"), ("cat", "pet"), ("dog", "mammal"), ("dog", "pet")])
  cat = h.find("cat") else panic("it's in an edge")
  dog = h.find("dog") else panic("it's in an edge")

  shared = h.join(cat, dog)
  Console.print(h.label(shared))                      // (mammal & pet)
  Console.print(h.describe(shared).below.join(", "))  // cat, dog
  Console.print(h.label(h.meet(cat, dog)))            // (bottom)
}
```

demo/main.stet is a longer example, which also prints the new graph. Build it with
`stet build demo/main.stet -o tmp/demo`, and run `tmp/demo`.

## Calls
`complete(edges, nodes: [], max_nodes: 100_000)` returns a `Hierarchy`. Edges may be repeated or
implied by others, and `nodes` is for any that have no edges. It returns nothing, and fails, with:
- `Cycle { names }` if the edges lead around in a circle.
- `TooLarge { max_nodes }` if the result would have more nodes than that, counting your own. Just 2n
  nodes can need 2^n, so it stops as soon as it passes the limit.

| A Hierarchy's method | What it returns |
|-|-|
| `find(name)` | The `Node` with that name, or none |
| `name(node)` | Its name, or none if it was added |
| `label(node)` | Text to show: its name, `(top)`, `(bottom)`, or its nearest ancestors, as in `(mammal & pet)` |
| `size()`, `nodes()`, `added()` | How many nodes there are, all of them, or just the new ones |
| `join(a, b)`, `meet(a, b)` | The nearest common ancestor or descendant, which may be `a` or `b` |
| `is_a(a, b)` | Whether `a` lies below `b`, or is `b` |
| `edges()`, `parents(node)`, `children(node)` | The direct edges, or a node's direct neighbors |
| `describe(node)` | The sorted names of the nearest original nodes `above` and `below` it |
| `describe_fully(node)` | The same, for all the original nodes above and below it |
| `top()`, `bottom()` | The highest or lowest node, or none if the hierarchy is empty |

Unrelated nodes need a join and a meet too. So a hierarchy with several roots gains a top, and one
with several leaves, such as a tree, gains a bottom.

Use a `Node` only with the hierarchy that it came from. In another, it means some other node or
causes a panic. Its `index` is below `size()`, so it can index a list of your own. The same input
always gives the same indexes, but reordering the edges may change them.

## What's proved
For any hierarchy that `complete` returns:
- One of your nodes lies below another exactly if a path of your edges leads there. So edges that
  have a cycle are never accepted.
- Every pair has exactly one join and one meet. `join` and `meet` return them, and can't panic or
  run forever on that hierarchy's nodes.
- Each node is the meet of the originals above it and the join of those below it, and no two nodes
  lie below each other. If every pair already had a join and a meet, nothing was added.
- `edges`, `parents` and `children` give all the direct edges and no others.
- `describe` and `describe_fully` name exactly the originals that they should.
- It has at most `max_nodes` nodes.

The claims are in hierarchy.stet and core/proofs/laws.stet.

## What's only tested
- That `complete` finishes and succeeds whenever there's no cycle and the result fits, and that a
  `Cycle` names a real one.
- That no smaller completion exists. That follows from the third line above by a textbook theorem,
  which isn't proved here.
- That the originals are just the names that you gave, including those that have no edges.
- That lists have no repeats, and that descriptions are sorted.
- `size`, `nodes`, `added`, `top`, `bottom` and `label`.

tests/model.tests checks the results by brute force, on every graph of up to five nodes and on random
ones of up to twelve. That children are numbered before their parents is checked on every call.

## Time and memory
These are from test/large.stet, on one core.

| Hierarchy | Nodes given | Nodes added | Time | Memory |
|-|-:|-:|-:|-:|
| A chain, a tree or a flat list | 100,000 | 0 or 1 | 0.2 to 0.4 s | 60 MB |
| Classes with interfaces and a null type | 30,003 | 1,287 | 1 s | 20 MB |
| A taxonomy, where 5% have a second parent | 50,000 | 13,199 | 2 s | 36 MB |
| 16 items, each of all but one of 16 kinds | 32 | 65,504 | 0.7 s | 77 MB |
| A square grid | 99,856 | 0 | 8 s | 420 MB |

`max_nodes` limits the nodes, and so only loosely limits time and memory, which can grow at least with
its square. A deep, randomly tangled graph of 99,000 nodes took 2 GB before it was refused. Set a
lower limit for graphs that you don't trust.
