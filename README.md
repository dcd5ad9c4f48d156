# hierarchy
A type system or a taxonomy gets awkward when two things have several equally near parents. If cats
and dogs are both mammals and both pets, no one node says what they have in common.

This Stet package adds the fewest nodes to an is-a hierarchy so that every pair has one nearest
common ancestor, their *join*, and one nearest common descendant, their *meet*. The result is called
the Dedekind-MacNeille completion. Your own nodes, the *originals*, keep their order.

## Completing a hierarchy
Add the package to your project with `stet add PATH/TO/THIS/FOLDER local/hierarchy`. Then put this
in src/main.stet, and run it with `stet run`.

```stet
import local/hierarchy

fn main() {
  // Each edge is (child, parent). Cats and dogs have two equally near parents.
  h = hierarchy.complete([("cat", "mammal"), ("cat", "pet"), ("dog", "mammal"), ("dog", "pet")])
  cat = h.find("cat") else panic("it's in an edge")
  dog = h.find("dog") else panic("it's in an edge")

  shared = h.join(cat, dog)
  Console.print(h.label(shared))                      // (mammal & pet)
  Console.print(h.describe(shared).below.join(", "))  // cat, dog
  Console.print(h.label(h.meet(cat, dog)))            // (bottom)
}
```

`complete(edges, nodes: [], max_nodes: 100_000)` returns a `Hierarchy`. Edges may be repeated or
implied by others, and `nodes` is for any originals that have no edges. Unrelated nodes need a join
and a meet too, so a hierarchy with several roots gains a top, and one with several leaves gains a
bottom.

It fails with `Cycle { names }` if the edges lead around in a circle. Otherwise it fails with
`TooLarge { max_nodes }` as soon as the result would have more nodes than that, counting your own.

| Method | What it returns |
|-|-|
| `find(name)` | The `Node` with that name, or none |
| `join(a, b)`, `meet(a, b)` | The nearest common ancestor or descendant, which may be `a` or `b` |
| `is_a(a, b)` | Whether `a` lies below `b`, or is `b` |
| `name(node)` | Its name, or none if it was added |
| `label(node)` | Text to show: its name, `(top)`, `(bottom)`, or the nearest originals above, as in `(mammal & pet)` |
| `describe(node)`, `describe_fully(node)` | The sorted names of the nearest originals `above` and `below` it, or of all of them |
| `edges()`, `parents(node)`, `children(node)` | The direct edges, or a node's direct neighbors |
| `top()`, `bottom()` | The highest or lowest node, or none if the hierarchy is empty |
| `size()`, `nodes()`, `added()` | How many nodes there are, all of them, or just the added ones |
| `has(node)` | Whether the node is one of this hierarchy's |
| `stated_edges()` | The edges that it was given, implied ones included, sorted and once each |
| `lone_originals()` | The sorted names of the originals that are in no stated edge |

To save a hierarchy, save those last two lists, and pass them to `complete` to get it back. They
don't hold the limit, so if you gave `max_nodes`, pass it again.

## Revising a hierarchy
`revise` takes a list of changes, and returns a new completed hierarchy. The old one stays as it
was.

```stet
import local/hierarchy

fn main() {
  pets = hierarchy.complete([("cat", "mammal"), ("cat", "pet"), ("dog", "mammal"), ("dog", "pet")])
  cat = pets.find("cat") else panic("it's in an edge")
  dog = pets.find("dog") else panic("it's in an edge")

  revision = pets.revise([
    :name(pets.join(cat, dog), "companion"),
    :rename("cat", "house cat"),
    :link("hamster", "mammal"),
    :link("hamster", "pet"),
  ])
  revised = revision.hierarchy

  // An old node belongs to the old hierarchy, so ask what it became.
  new_cat = revision.counterpart(cat) else panic("it wasn't removed")
  Console.print(revised.label(new_cat))  // house cat
  for node in revision.fresh() {
    Console.print(revised.label(node))                      // (mammal & pet)
    Console.print(revised.describe(node).below.join(", "))  // companion, hamster
  }

  // These two lists are all that you need to save, unless you gave a limit.
  reloaded = hierarchy.complete(revised.stated_edges(), revised.lone_originals())
  Console.print("{reloaded.size()} nodes")  // 9 nodes
}
```

Namings take effect first, all together, which is why the hamster above isn't a companion. Unnamings
come next, and then the other changes, each in the order given.

| Change | What it does |
|-|-|
| `:add(name)` | Adds an original, unless it's there |
| `:link(child, parent)` | States an edge, unless it's stated, and adds either end if it's new |
| `:unlink(child, parent)` | Takes away one stated edge. What the others imply still holds |
| `:rename(name, new_name)` | Renames an original, and keeps its edges |
| `:remove(name)` | Removes an original, and links each of its stated children to each of its stated parents |
| `:name(node, name)` | Makes an added node an original in the same place, with stated edges to and from its nearest originals |
| `:unname(node)` | Makes an original an added node in the same place. Its stated edges change as for `:remove` |

A node can only be unnamed if it would be there without its name. It wouldn't be if it has just one
parent or just one child, counting added nodes, or is the only node.

The `Revision` has the new `hierarchy`, and `counterpart(node)` says what an old node became. An
original or a named node stays the same original through any renames, and has no counterpart once
it's removed. An added or unnamed node becomes the meet of the counterparts of its nearest originals
above, or the top if it had none. It has no counterpart if one of those has none, or nothing is
left. `fresh()` lists the added nodes that are no old node's counterpart.

`revise` fails with `Refused { position, reason, names }` for the first change that can't be made at
its turn, counting positions from 0. The reason is `:unknown_name`, `:name_taken`, `:not_stated`,
`:already_named`, `:not_named` or `:name_needed`. Otherwise it fails just as `complete` would for
the end result. The limit is the old hierarchy's, unless you pass another `max_nodes`, which the new
one keeps.

## What's proved
For any input, `complete` comes to an end without a panic. It fails with `Cycle` exactly if your
edges have one, and the cycle that it names is real. It fails with `TooLarge` only if no completion
fits the limit. Otherwise it returns a hierarchy within the limit, for which all of this holds:
- The originals are exactly your names, and one lies below another exactly if your edges lead there.
- Every pair has exactly one join and one meet.
- No completion has fewer nodes, so nothing is added if your hierarchy was already complete.
- Each node is the meet of the originals above it and the join of those below it, and no two added
  nodes have the same description.
- Each method returns what its row of the table says, apart from `has` and an added node's `label`.
  Given the hierarchy's own nodes, it comes to an end without a panic.

Given the hierarchy's own nodes, `revise` also comes to an end without a panic. If it returns a
revision, all of this holds:
- The new hierarchy is the very one that `complete` gives for its two saved lists and the limit.
- The counterparts and the fresh nodes are the ones described above.
- If the changes were all namings and unnamings, only those names change. The old and new nodes
  match one to one, with the same order, joins and meets.
- If you name some nodes, and a second revision succeeds in unnaming just those, you have the nodes,
  names and order that you began with.

The helper that makes each kind of change is proved to follow its row of the table, and to refuse
just when it has to.

The proofs assume that Stet's standard library works as it says, and that memory doesn't run out.

## What's only tested
- Only tests show that `revise` hands each change to the right helper, the right way round and in
  its turn. So the proofs don't say which stated edges it leaves, when it fails or what its error
  holds.
- Only tests show that the names given in one revision can always be taken back in the next, and
  that this restores the labels.
- An added node's `label`, the errors' messages and the default limit are only tested.
- Nothing is proved about time or memory. Scripts check that everyday hierarchies and revisions are
  quick.
- `has` tells another hierarchy's node by a 64-bit hash. That different hierarchies get different
  hashes is only tested, and chosen input could fool it.

In case a claim says the wrong thing, the tests also check the rules by brute force on small graphs,
and compare random revisions with a plain model.

## Limits
### A node belongs to one hierarchy
A call panics if it's given a `Node` from a different hierarchy. `has(node)` and a revision's
`is_old(node)` say whether it would. Two hierarchies count as the same if they have the same name
and parents at every index, so don't rely on a panic if you forget `counterpart`. After cat and dog
swap names, the new hierarchy may take the old cat and call it cat, though it became dog.

A node's `index` is below `size()`, so it can index a list of your own. But save names and not
indexes, which may change with the order of the edges or the version of this package.

### Naming can't always be undone
Later changes can make a node need its name, as the hamster above leaves companion with one parent.
Naming and then unnaming can also leave an implied edge stated. If cat was a mammal only by way of
feline, it then has its own edge to mammal, and stays one if you unlink feline from mammal.

### Time and memory
Everyday hierarchies are quick, and implied edges add little more than the time to read them. These
times are for one core.

| Hierarchy | Nodes given | Nodes added | Time | Memory |
|-|-:|-:|-:|-:|
| A chain, a tree or a flat list | 100,000 | 0 or 1 | 0.2 to 0.4 s | 70 MB |
| Classes with interfaces and a null type | 30,003 | 1,287 | 0.2 s | 42 MB |
| A taxonomy, where 5% have a second parent | 50,000 | 13,199 | 1 s | 42 MB |
| 16 items, each of all but one of 16 kinds | 32 | 65,504 | 0.5 s | 78 MB |
| A square grid | 99,856 | 0 | 5 s | 430 MB |

Just 2n nodes can need 2^n, which is why there's a limit. But `max_nodes` only counts nodes, and
time and memory can grow at least with its square. For input that you don't trust, set a lower
limit, and make the call inside `tasks.isolated`, with limits on its CPU time and memory.

These kinds of graph are known to be slow to complete:
- **Nodes have thousands of ancestors, in different combinations.** The taxonomy above takes 40 s
  upside down, so check that your edges are `(child, parent)`.
- **The graph is deep and randomly tangled.** One of 99,000 nodes took 6.6 GB before it was refused.
- **A long line is tied to something else all along its length.** A line of 5,000 versions, each
  with a feature above it and an app below, takes 15 s if one more node is below every feature. Two
  lines with thousands of edges between them take 5 s for 25,000 nodes.
- **Thousands of nodes are below one with thousands of parents,** which have deeper trees of their
  own. An admin with 5,000 members takes 3 s if each of its 5,000 roles also has a user who has a
  child.

A revision usually takes one to two times as long as completing its result, even with tens of
thousands of changes, and unnaming usually takes one to two times as long as removing. These are the
exceptions:
- **Naming can make the result slow to complete,** since it gives nodes more ancestors. Naming 5,000
  of the taxonomy's added nodes takes under 3 s, but 5,000 of the 16 kinds' takes 35 s.
- **Finding the counterparts reads every old added node's description.** That matters if the result
  is far smaller, or thousands of them each have thousands of nearest originals above. With 19,000
  of each, completing took 0.4 s and revising took 37 s.
- **Removing many nodes may be slow where implied edges are stated.** It takes 39 s to remove every
  other node of a chain of 3,000 that states them all. A few can be enough, if they differ from node
  to node. Removing a line of 10,000, each with a leaf and its own 2 of 100 roots, takes 10 s,
  though the result completes in 0.7 s.

A removal or an unnaming states an edge for every pair of a child and a parent, however many that
is. For one hub with 3,000 of each, it takes 1.5 GB.

## Working on the package
Check a change with `stet prove --thorough`, and then `stet test --thorough --scripts`. NOTES.md has
the rules that must always hold, and the fine points that this page leaves out.

| Where | What's there |
|-|-|
| hierarchy.stet, revision.stet, proved.stet | The public calls and their claims |
| core/ | The steps behind them. given.stet and poset.stet define a path, a cycle and a completion for the claims |
| core/proofs/ | Lemmas, and the further laws in laws.stet, same_shape.stet and round_trip.stet |
| tests/*.tests | Examples and models that use only the public calls |
| tests/*.stet | What the tests and scripts share: edges, hierarchies that are built or drawn, and timing |
| test/ | Scripts that time large inputs, and one that runs this page's examples |
| slow/ | A script to run by hand, which recounts two large shapes without the package |
| demo/ | The example of revising, and a longer one that prints a whole graph |
