# hierarchy
A Stet package that adds the fewest nodes to an is-a hierarchy so that every pair has one nearest
common ancestor (their *join*) and one nearest common descendant (their *meet*). That's the
hierarchy's Dedekind-MacNeille completion.

Add it to a project with `stet add PATH/TO/THIS/FOLDER local/hierarchy`, and then:

```stet
import local/hierarchy

fn main() {
  // Each edge is (child, parent). Cats and dogs have two equally near parents.
  h = hierarchy.complete([("cat", "mammal"), ("cat", "pet"), ("dog", "mammal"), ("dog", "pet")])
  cat = h.find("cat") else panic("it's in an edge")
  dog = h.find("dog") else panic("it's in an edge")

  shared = h.join(cat, dog)
  Console.print(h.label(shared))                      // (mammal & pet)
  Console.print(h.describe(shared).below.join(", "))  // cat, dog
  Console.print(h.label(h.meet(cat, dog)))            // (bottom)
}
```

demo/main.stet is a longer example, which also prints the new graph. Build it with
`stet build demo/main.stet -o tmp/demo`, and run `tmp/demo`.

## Calls
`complete(edges, nodes: [], max_nodes: 100_000)` returns a `Hierarchy`. Edges may be repeated or
implied by others, and `nodes` is for any that have no edges. It returns nothing, and fails, with:
- `Cycle { names }` if the edges lead around in a circle.
- `TooLarge { max_nodes }` if the result would have more nodes than that, counting your own. Just 2n
  nodes can need 2^n, so it stops as soon as it passes the limit.

| A Hierarchy's method | What it returns |
|-|-|
| `find(name)` | The `Node` with that name, or none |
| `has(node)` | Whether the node is one of this hierarchy's |
| `name(node)` | Its name, or none if it was added |
| `label(node)` | Text to show: its name, `(top)`, `(bottom)`, or its nearest ancestors, as in `(mammal & pet)` |
| `size()`, `nodes()`, `added()` | How many nodes there are, all of them, or just the new ones |
| `join(a, b)`, `meet(a, b)` | The nearest common ancestor or descendant, which may be `a` or `b` |
| `is_a(a, b)` | Whether `a` lies below `b`, or is `b` |
| `edges()`, `parents(node)`, `children(node)` | The direct edges, or a node's direct neighbors |
| `stated_edges()` | The edges that it was given, implied ones included: by name, sorted and once each |
| `lone_originals()` | The sorted names of the originals that are in no stated edge |
| `describe(node)` | The sorted names of the nearest original nodes `above` and `below` it |
| `describe_fully(node)` | The same, for all the original nodes above and below it |
| `top()`, `bottom()` | The highest or lowest node, or none if the hierarchy is empty |

Unrelated nodes need a join and a meet too. So a hierarchy with several roots gains a top, and one
with several leaves, such as a tree, gains a bottom.

Use a `Node` only with the hierarchy that it came from, or one that was made from the same input. A
different one panics if it's given the node, so `find` your names again after you change the edges.
The exception is one that has the same name and parents at every index, which takes the node as its own.
A node's `index` is below `size()`, so it can index a list of your own. Save names and not indexes,
since reordering the edges, or a new version of this package, may change those. To save a whole
hierarchy, save `stated_edges()` and `lone_originals()`, and pass them to `complete` to get it back.
Those two lists don't hold the limit, so if you gave `max_nodes`, pass it again.

## Revising
`revise` takes a list of changes, and returns a new completed hierarchy. The old one stays as it was.
This example is demo/revise.stet, which `stet run demo/revise.stet` runs.

```stet
import local/hierarchy

fn main() {
  pets = hierarchy.complete([("cat", "mammal"), ("cat", "pet"), ("dog", "mammal"), ("dog", "pet")])
  cat = pets.find("cat") else panic("it's in an edge")
  dog = pets.find("dog") else panic("it's in an edge")

  revision = pets.revise([
    :name(pets.join(cat, dog), "companion"),
    :rename("cat", "house cat"),
    :link("hamster", "mammal"),
    :link("hamster", "pet"),
  ])
  revised = revision.hierarchy

  // An old node belongs to the old hierarchy, so ask what it became.
  new_cat = revision.counterpart(cat) else panic("it wasn't removed")
  Console.print(revised.label(new_cat))  // house cat
  for node in revision.fresh() {
    Console.print(revised.label(node))                      // (mammal & pet)
    Console.print(revised.describe(node).below.join(", "))  // companion, hamster
  }

  // These two lists are all that you need to save, unless you gave a limit.
  reloaded = hierarchy.complete(revised.stated_edges(), revised.lone_originals())
  Console.print("{reloaded.size()} nodes")  // 9 nodes
}
```

Changes edit the stated edges. Namings take effect first, all together. That's why the hamster above
isn't a companion. Unnamings come next, and then the others, each in the order given. So a name that's
taken back is free for those others, but not for a naming.

| A `Change` | What it does |
|-|-|
| `:name(node, name)` | Makes an added node an original, in just that place. It gains stated edges to and from its nearest originals, counting the others being named |
| `:unname(node)` | Makes an original an added node, in just that place. Its stated edges change as they do for `:remove` |
| `:add(name)` | Adds an original, unless it's there |
| `:link(child, parent)` | States an edge, unless it's stated, and adds either end if it's new |
| `:unlink(child, parent)` | Takes away one stated edge. What the others imply still holds |
| `:rename(name, new_name)` | Renames an original, and keeps its edges |
| `:remove(name)` | Removes an original, and links each of its stated children to each of its stated parents |

To take a name back, unname its node. Unlike a removal, that keeps the counterparts of the node and of
those that it described, so none comes back as fresh. The name needn't have come from a revision.

An unnaming is refused if the node wouldn't be there without its name. That's so if `parents` or
`children` gives just one node for it, or it's the only node. Nothing would be added in place of cat,
for example, so cat can be removed but not unnamed. A name that you've just given can always be taken
back, but other changes may make it needed: with the hamster above, companion has only one parent.
Unnaming never merges two nodes.

Naming and then unnaming can leave an implied edge stated, and unlinking other edges doesn't take it
away. If cat was a mammal only by way of feline, it has its own edge to mammal once companion has been
named and unnamed. It then stays a mammal if you unlink feline from mammal.

`revise(changes, max_nodes: none)` returns a `Revision`. The limit is the old hierarchy's `max_nodes`
unless you give another, which the new one then keeps. It returns nothing, and fails, with:
- `Refused { position, reason, names }` for the first change that can't be made at its turn. Positions
  count from 0. The reason is `:already_named`, `:name_taken`, `:not_stated` or `:unknown_name`, or for
  an unnaming, `:not_named` or `:name_needed`. `names` has the change's names, and before them, if it's
  `:already_named` or `:name_needed`, the one that the node has. So for `:not_named` it's empty.
- Otherwise `Cycle` or `TooLarge`, just as `complete` would for the end result.

| A Revision's | What it is |
|-|-|
| `hierarchy` | The new hierarchy |
| `counterpart(node)` | What an old node became, or none |
| `fresh()` | The new hierarchy's added nodes that are no old node's counterpart, in their usual order |
| `is_old(node)` | Whether the node is one of the old hierarchy's |

An original, or a node just named, stays the same original through any renames. Once removed it has
no counterpart, even if its name is used again. Any other added node, or a node that's unnamed,
becomes the meet of the counterparts of the originals that `describe` gave as above it, or the new top
if it gave none. It has no counterpart if one of those has none, or the new hierarchy is empty.

`:name`, `:unname` and `counterpart` take the old hierarchy's nodes, and panic if they're given another's.
Only `counterpart` says what an old node became, so don't count on a panic if you forget it. After cat
and dog swap names, the new hierarchy may take the old cat and call it cat, though it became dog.

## What's proved
For any edges, nodes and limit, `complete` comes to an end without a panic, in one of three ways:
- It fails with `Cycle` exactly if your edges have one. The cycle that it names is real, and has no
  name twice.
- It fails with `TooLarge` only if every possible completion has more than `max_nodes` nodes.
- Otherwise it returns a hierarchy of at most `max_nodes` nodes.

For that hierarchy:
- The originals are exactly the names in your edges and `nodes`, and `find` and `name` agree on them.
- One of them lies below another exactly if a path of your edges leads there, and `is_a` says so.
- Every pair has exactly one join and one meet, and `join` and `meet` return them.
- No completion has fewer nodes. A *completion* is any finite partial order that has your nodes, in
  just your order, and a join and a meet for every pair. If yours already was one, nothing is added.
- Each node is the meet of the originals above it and the join of those below it.
- `edges`, `parents` and `children` give each direct edge once, and no others. Those edges lead from
  a node to all that's above it.
- `describe` and `describe_fully` name exactly the originals that they should, sorted and once each.
  No two added nodes get the same answer from `describe`.
- `top` is above every node and `bottom` is below every node. They're none only if it's empty.
- `nodes` lists each node once: the originals, each before its ancestors, and then the added ones.
  `added` lists just those, once each, and `size` counts them all.
- `stated_edges` lists exactly the edges that you gave, and `lone_originals` exactly the originals in
  none of them. Both are sorted, with no repeats.
- An original's `label` is its name.
- Every node that a method returns is one that the hierarchy `has`. Every method comes to an end
  without a panic, if it's given such nodes.

For any changes that name and unname only its own nodes, `revise` comes to an end without a panic. If
it returns a revision:
- The new hierarchy is the very one that `complete` gives for its two saved lists and the limit. So
  all of the above holds for it.
- Each old node's counterpart is the one described under Revising, and `fresh` lists just the added
  nodes that are no node's counterpart, in order.
- If the changes were all namings and unnamings, only names change. The old and new nodes match one
  to one, with the same order, joins and meets, and nothing is fresh. A node ends up with a name
  exactly if it had one or was given one, and wasn't unnamed.
- If you name some nodes, and a second revision succeeds in unnaming just those, you have the nodes,
  names and order that you began with, and so the same descriptions.

Each change should edit the originals and stated edges as its row of the table says, and be refused
just when it has to be. That's proved of the helper that makes each kind of change. That `revise` hands
each change to the right helper, the right way round and in its turn, is only tested. So for `revise`
itself, even with a single change, the proofs don't say which stated edges you get or when it fails.

The unnaming helper is proved to refuse with `:name_needed` exactly if the original is the only node,
or isn't both the meet of the nodes above it and the join of those below.

The claims are in hierarchy.stet, revision.stet and core/proofs/laws.stet. Most of those about the
helpers are in core/draft.stet and core/naming.stet. The one about keeping joins and meets is in
core/proofs/same_shape.stet, and the one about naming and then unnaming is in
core/proofs/round_trip.stet. core/given.stet and core/poset.stet define a path, a cycle and a
completion, without using any of the package's code.

The proofs assume that Stet's standard library works as it says, and that memory doesn't run out.
They don't limit how long a call takes.

## What's only tested
- An added node's `label`, and the errors' messages.
- That the default limit is 100,000.
- Which stated edges and new originals `revise` leaves, when it fails, and what the error holds. That
  includes that namings and unnamings alone never give a cycle or go over the old limit.
- That the names from one revision can always be taken back in the next, and that the added nodes then
  have the labels that they had.
- That a revision takes about as long as completing its result, and unnamings about as long as removals.
  test/revising.stet and test/unnaming.stet compare them, for thousands of changes to large hierarchies.
- That everyday hierarchies are quick. test/speed.stet limits the time and memory for completing
  and querying class trees, with any mix of interfaces, nullable types and a bottom. test/ordinary.stet
  does so for completing and revising lines of versions, roles and kinds, and checks the answers.
- That small edits don't make them much slower. test/small_edits.stet draws large hierarchies, and adds
  implied edges, a root, a name, or more nodes that are below thousands of others.

tests/model.tests also checks the rules by brute force, through the public calls, in case a claim
says the wrong thing. It tries every acyclic graph of up to five nodes, every graph of three, and
random ones of up to forty. test/large.stet checks the exact size of ten large shapes, and
slow/recount.stet works out the two random shapes' sizes without the package.
tests/revision_model.tests compares random revisions with a plain model of the changes.

## What's checked at run time
A method panics if it's given a `Node` from a different hierarchy. It tells by a 64-bit hash of the
names and edges, which catches mistakes but could be fooled by chosen input. That different
hierarchies get different hashes is only tested.

## Time and memory
These are from test/large.stet, on one core.

| Hierarchy | Nodes given | Nodes added | Time | Memory |
|-|-:|-:|-:|-:|
| A chain, a tree or a flat list | 100,000 | 0 or 1 | 0.2 to 0.4 s | 70 MB |
| Classes with interfaces and a null type | 30,003 | 1,287 | 0.2 s | 42 MB |
| A taxonomy, where 5% have a second parent | 50,000 | 13,199 | 1 s | 42 MB |
| 16 items, each of all but one of 16 kinds | 32 | 65,504 | 0.5 s | 78 MB |
| A square grid | 99,856 | 0 | 5 s | 430 MB |

Implied edges add little more than the time to read them.

`max_nodes` limits the nodes, and so only loosely limits time and memory, which can grow at least with
its square. These kinds of graph are known to cost far more than those above:
- **Those whose nodes have thousands of ancestors,** in different combinations. The taxonomy above
  takes 40 s if it's turned upside down, so check that your edges are `(child, parent)`.
- **Deep, randomly tangled ones.** One of 99,000 nodes took 6.6 GB before it was refused.
- **A long line that's tied to something else all along its length.** A line of 33,000 versions, each
  with a feature above it and an app below, takes under a second, with or without a root. But if one
  more node is below every feature, 5,000 versions take 15 s. Two long lines with thousands of edges
  between them can also be slow, such as 5 s for 25,000 nodes.
- **Thousands of nodes below one that has thousands of parents,** if those parents have deeper trees of
  their own too. An admin with 5,000 members takes 3 s if each of its 5,000 roles also has a user who
  has a child. If the users have none, it takes 0.1 s.

A revision usually takes one to two times as long as completing its result, even with tens of
thousands of changes. It can be slower in three ways:
- **Naming can make the result itself slow to complete,** since it gives nodes more ancestors. Naming
  5,000 of the taxonomy's added nodes takes under 3 s, but 5,000 of the 16 kinds' takes 35 s.
- **It reads the old hierarchy's description of every added node,** to find its counterpart. That only
  matters if the result is far smaller, or thousands of added nodes each have thousands of nearest
  originals above. With 19,000 of each, completing took 0.4 s and revising took 37 s.
- **Removing many nodes may be slow where implied edges are stated.** It takes 39 s to remove every
  other node of a chain of 3,000 that states them all. A few can be enough, if they differ from node to
  node. Removing a line of 10,000, each with a leaf and its own 2 of 100 roots, takes 10 s, though the
  result completes in 0.7 s.

A removal or an unnaming states an edge for every pair of a child and a parent, and `max_nodes` doesn't
limit those. So for one hub with 3,000 of each, it takes 1.5 GB.

Unnaming usually takes one to two times as long as removing the same nodes. For the 98,596 inner nodes of the
square grid, it took 13 s against 8 s.

For a graph or changes that you don't trust, set a lower limit, and call `complete` or `revise` inside
`tasks.isolated` with limits on its CPU time and memory.
