# Reviews

## 2027-01-09, of commit 7d4285f
I found no wrong answer or panic. I found three inputs that are far too slow.

**What I tried,** through an optimized build of a program that imports the package:
- 64,000 random revisions, in series of eight, against a brute-force model that I wrote from the spec
  and the two tickets. They mixed every kind of change, with odd names and exact limits. The nodes,
  labels, descriptions, direct edges, saved lists, counterparts, fresh nodes and refusals all agreed.
- About 25 shapes of up to 100,000 nodes: catalogs, tags, grids, products of trees, merge histories,
  divisors, hubs and staircases. I timed completing them and, for most, naming, unnaming and removing.
  Unnaming always cost about what removing did.

### Bugs, worst first
The first two use *Versions(n)*. For each i from 0 to n - 1, it has `v{i}`→`v{i-1}` (unless i is 0),
`v{i}`→`feat{i}` and `app{i}`→`v{i}`. So each version extends the last and gains a feature, and one app
uses it. Only a top and a bottom are added to it.

1. **Giving the features a common root makes a small hierarchy take minutes.**
   - Input: complete Versions(1000), plus `feat{i}`→`root` for every i. That's 3,001 names.
   - Right: about as quick as without the root, which takes 8 ms. The two results have the same 3,002
     nodes in the same order, and differ only in whether the top has a name.
   - Seen: 46 s. With n = 500 it's 7 s, and with n = 250 it's 0.8 s, so doubling n costs eight times
     as much. Shuffling the edges doesn't cure it. Naming the top of Versions(1000) takes 41 s.
   - It doesn't need either kind of graph that README.md warns of. Take 100 separate copies of
     Versions(300), in which nothing is random and no node has more than about 600 ancestors. They
     complete to 90,002 nodes in 2.5 s with no root, and in **160 s** with one shared root.
2. **Naming one node takes 40 s and 7.7 GB, where completing the result takes 0.1 s.**
   - Input: complete Versions(20000), which has 60,002 nodes, and revise it to name its bottom "nothing".
   - Right: well under a second. NOTES.md says that a revision should take about as long as completing
     its result. Neither accepted exception applies: the result's saved lists complete in 0.11 s, and a
     revision with no changes, which reads the same descriptions, takes 0.14 s.
   - Seen: 40 s and 7.7 GB. With n = 10,000 it's 13 s and 2 GB, and with n = 5,000 it's 3 s and 0.5 GB.
     At that rate the largest that fits the default limit would need over 20 GB. I didn't run that one.
3. **Removals are slow if all the implied edges are stated,** as they are in a closure table.
   - Input: complete `{i}`→`{j}` for every 0 <= j < i < 3,000, which takes 0.8 s. Then remove the 1,500
     even names in one revision, in ascending order.
   - Right: a few seconds, by the same rule. The result completes in 0.3 s, and a revision with no
     changes takes 2.4 s. No node is named or added, so neither exception applies.
   - Seen: 41 s. At half the size it's 5.5 s.

### For the owner to decide
These look deliberate, but could hurt a user.
- **A name can't always be taken back.** This is the open question in NOTES.md. In Companions, link
  hamster→mammal and hamster→pet. Unnaming companion in the next revision is refused as `:name_needed`,
  which the ticket doesn't list. The user can only remove it, and it then has no counterpart.
- **Naming and then unnaming can change what a later unlink does.** Complete cat→feline, feline→mammal,
  cat→pet, dog→mammal and dog→pet, and unlink feline→mammal. Then cat is no longer a mammal. But if
  (mammal & pet) was first named and unnamed, cat stays a mammal, by a stated edge cat→mammal that the
  user never gave. NOTES.md mentions the extra edges, but not this effect, and README.md has neither.
- **Unnaming or removing one hub can use up the memory, whatever the limit.** With 3,000 children and
  3,000 parents, one unnaming turns 6,000 stated edges into 9,000,000, and takes 5 s and 1.5 GB. The
  tickets ask for those edges. A hub of 45,000 each way fits the default limit, and would need 2 billion.

### What's called proved
README.md said that each kind of change is proved to edit the edges as its table says. That's proved
of the helpers, but not of `revise`. In a scratch copy where it made every link and unlink backward,
the claims of `apply`, `edit_in_turn` and `revise` were all still proved. README.md now says that this
part is only tested. The other things that it calls proved match their claims.

## 2027-01-09, second review, of commit 1741051
I found no wrong answer or panic. I found three more inputs that take minutes where a second would do.
The code hasn't changed since the review above, so its three bugs are still open.

**What I tried,** through an optimized build of a program that adds the package as README.md says:
- Real data: Python's classes, with and without their abstract bases, the imports of Go's standard
  library both ways up, and 12,000 Unicode characters under their properties. Each gave the same nodes
  as a brute-force completion. Naming every added node and then unnaming it gave back the same labels
  and full descriptions.
- The same order with and without implied edges, and type systems with two null types, variance or
  function types. Where they completed, I timed labels, descriptions and 100,000 queries on about ten
  large shapes, and those were all quick.
- Removals and unlinks in turn, lines that are made and removed in one revision, and mass renames.
- Limits of 0 and 2^56, the errors' messages, a cycle of a million names, and how soon `TooLarge` comes.
- Sixteen tasks revising one hierarchy, and stopping a call by `tasks.isolated`. README.md's two
  examples print what they say, and a program that imports the package can be released.

### Bugs, worst first
1. **Stating edges that are already implied makes a tree of 4,001 names take over three minutes.**
   - Input: for each i from 0 to n - 1, `v{i}`→`v{i-1}` (unless i is 0), `app{i}`→`v{i}` and
     `v{i}`→`root`, with n = 2,000. So it's a line of versions, each with its own edge to the root too.
   - Right: about as quick as when `v0`→`root` is the only edge to the root, which takes 7 ms. README.md
     allows implied edges. The order is the same, it's a tree, and only a bottom is added.
   - Seen: **198 s**. With n = 1,000 it's 21 s, and with n = 500 it's 2.7 s. Shuffling the edges doesn't
     cure it. Linking those edges in a revision is as slow.
   - It doesn't need thousands of ancestors. 150 lines of 300 versions under one root take 91 s, against
     0.17 s without the implied edges. It resembles the first bug above, but has no features.
2. **A second null type makes nullable classes take minutes.**
   - Input: for each i from 0 to 9,999, `C{i}`→`C{i}?`, `null`→`C{i}?` and `undefined`→`C{i}?`. For each
     i but 0, also `C{i}`→`C0` and `C{i}?`→`C0?`. That's 20,002 names, and two nodes are added.
   - Right: well under a second. Without `undefined` it takes 0.08 s. If the two nulls are put under one
     named node, which has their edges, the result has the same 20,004 nodes and takes 0.04 s. README.md
     calls class trees with nullable types quick. It warns of thousands of ancestors "in different
     combinations", but these two nodes have just the same ones, and no other has more than three.
   - Seen: **147 s**. With 5,000 classes it's 32 s, and with 2,500 it's 6.5 s.
   - A plainer form is `u{i}`→`p{i}`, `admin`→`p{i}` and `auditor`→`p{i}`, for 8,000 values of i. I
     stopped that after 60 s. Without `auditor` it takes 0.03 s.
3. **Removing nodes that have 33 parents takes 700 times as long as if they have 32.**
   - Input: for each i from 0 to 9,999, `leaf{i}`→`hub`, `hub`→`kind{i}`, and `kind{i}`→`g{j}` for each j
     from 0 to 32. Complete that, and then remove the hub and every kind in one revision.
   - Right: well under a second. NOTES.md says that a revision should take about as long as completing
     its result, which takes 0.1 s. Nothing is named and only three nodes were added, so neither accepted
     exception applies. Unlike the third bug above, it has no implied edges.
   - Seen: **112 s**, against 0.16 s if j only goes to 31. With 5,000 leaves and kinds it's 24 s.

### For the owner to decide
- **The two saved lists don't hold the limit.** README.md says that they're all you need to save. But
  complete 120,000 children of one root with `max_nodes: 200_000`, and reload it as README.md shows. That
  fails with `TooLarge`, until the limit is passed again.
- **After two names are swapped, an old node can be taken for the wrong one.** In Pets, rename cat to
  "t", dog to "cat" and t to "dog". The old cat's counterpart is dog. But the new hierarchy also accepts
  the old cat itself, and calls it cat, so a caller who forgets `counterpart` gets no panic. NOTES.md
  allows for such pairs, while README.md says that a different hierarchy panics.
