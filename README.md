# hierarchy
A Stet package that adds the fewest nodes to an is-a hierarchy so that every pair has one nearest
common ancestor (their *join*) and one nearest common descendant (their *meet*). That's the
hierarchy's Dedekind-MacNeille completion.

Add it to a project with `stet add PATH/TO/THIS/FOLDER local/hierarchy`, and then:

```stet
import local/hierarchy

fn main() {
  // Each edge is (child, parent). Cats and dogs have two equally near parents.
  h = hierarchy.complete([("cat", "mammal"), ("cat", "pet"), ("dog", "mammal"), ("dog", "pet")])
  cat = h.find("cat") else panic("it's in an edge")
  dog = h.find("dog") else panic("it's in an edge")

  shared = h.join(cat, dog)
  Console.print(h.label(shared))                      // (mammal & pet)
  Console.print(h.describe(shared).below.join(", "))  // cat, dog
  Console.print(h.label(h.meet(cat, dog)))            // (bottom)
}
```

demo/main.stet is a longer example, which also prints the new graph. Build it with
`stet build demo/main.stet -o tmp/demo`, and run `tmp/demo`.

## Calls
`complete(edges, nodes: [], max_nodes: 100_000)` returns a `Hierarchy`. Edges may be repeated or
implied by others, and `nodes` is for any that have no edges. It returns nothing, and fails, with:
- `Cycle { names }` if the edges lead around in a circle.
- `TooLarge { max_nodes }` if the result would have more nodes than that, counting your own. Just 2n
  nodes can need 2^n, so it stops as soon as it passes the limit.

| A Hierarchy's method | What it returns |
|-|-|
| `find(name)` | The `Node` with that name, or none |
| `name(node)` | Its name, or none if it was added |
| `label(node)` | Text to show: its name, `(top)`, `(bottom)`, or its nearest ancestors, as in `(mammal & pet)` |
| `size()`, `nodes()`, `added()` | How many nodes there are, all of them, or just the new ones |
| `join(a, b)`, `meet(a, b)` | The nearest common ancestor or descendant, which may be `a` or `b` |
| `is_a(a, b)` | Whether `a` lies below `b`, or is `b` |
| `edges()`, `parents(node)`, `children(node)` | The direct edges, or a node's direct neighbors |
| `describe(node)` | The sorted names of the nearest original nodes `above` and `below` it |
| `describe_fully(node)` | The same, for all the original nodes above and below it |
| `top()`, `bottom()` | The highest or lowest node, or none if the hierarchy is empty |

Unrelated nodes need a join and a meet too. So a hierarchy with several roots gains a top, and one
with several leaves, such as a tree, gains a bottom.

Use a `Node` only with the hierarchy that it came from. In another, it means some other node or
causes a panic. Its `index` is below `size()`, so it can index a list of your own. The same input
always gives the same indexes, but reordering the edges may change them.
