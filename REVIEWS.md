# Reviews

## 2027-01-09, of commit 7d4285f
I found no wrong answer or panic. I found three inputs that are far too slow.

**What I tried,** through an optimized build of a program that imports the package:
- 64,000 random revisions, in series of eight, against a brute-force model that I wrote from the spec
  and the two tickets. They mixed every kind of change, with odd names and exact limits. The nodes,
  labels, descriptions, direct edges, saved lists, counterparts, fresh nodes and refusals all agreed.
- About 25 shapes of up to 100,000 nodes: catalogs, tags, grids, products of trees, merge histories,
  divisors, hubs and staircases. I timed completing them and, for most, naming, unnaming and removing.
  Unnaming always cost about what removing did.

### Bugs, worst first
The first two use *Versions(n)*. For each i from 0 to n - 1, it has `v{i}`→`v{i-1}` (unless i is 0),
`v{i}`→`feat{i}` and `app{i}`→`v{i}`. So each version extends the last and gains a feature, and one app
uses it. Only a top and a bottom are added to it.

1. **Giving the features a common root makes a small hierarchy take minutes.**
   - Input: complete Versions(1000), plus `feat{i}`→`root` for every i. That's 3,001 names.
   - Right: about as quick as without the root, which takes 8 ms. The two results have the same 3,002
     nodes in the same order, and differ only in whether the top has a name.
   - Seen: 46 s. With n = 500 it's 7 s, and with n = 250 it's 0.8 s, so doubling n costs eight times
     as much. Shuffling the edges doesn't cure it. Naming the top of Versions(1000) takes 41 s.
   - It doesn't need either kind of graph that README.md warns of. Take 100 separate copies of
     Versions(300), in which nothing is random and no node has more than about 600 ancestors. They
     complete to 90,002 nodes in 2.5 s with no root, and in **160 s** with one shared root.
2. **Naming one node takes 40 s and 7.7 GB, where completing the result takes 0.1 s.**
   - Input: complete Versions(20000), which has 60,002 nodes, and revise it to name its bottom "nothing".
   - Right: well under a second. NOTES.md says that a revision should take about as long as completing
     its result. Neither accepted exception applies: the result's saved lists complete in 0.11 s, and a
     revision with no changes, which reads the same descriptions, takes 0.14 s.
   - Seen: 40 s and 7.7 GB. With n = 10,000 it's 13 s and 2 GB, and with n = 5,000 it's 3 s and 0.5 GB.
     At that rate the largest that fits the default limit would need over 20 GB. I didn't run that one.
3. **Removals are slow if all the implied edges are stated,** as they are in a closure table.
   - Input: complete `{i}`→`{j}` for every 0 <= j < i < 3,000, which takes 0.8 s. Then remove the 1,500
     even names in one revision, in ascending order.
   - Right: a few seconds, by the same rule. The result completes in 0.3 s, and a revision with no
     changes takes 2.4 s. No node is named or added, so neither exception applies.
   - Seen: 41 s. At half the size it's 5.5 s.

### For the owner to decide
These look deliberate, but could hurt a user.
- **A name can't always be taken back.** This is the open question in NOTES.md. In Companions, link
  hamster→mammal and hamster→pet. Unnaming companion in the next revision is refused as `:name_needed`,
  which the ticket doesn't list. The user can only remove it, and it then has no counterpart.
- **Naming and then unnaming can change what a later unlink does.** Complete cat→feline, feline→mammal,
  cat→pet, dog→mammal and dog→pet, and unlink feline→mammal. Then cat is no longer a mammal. But if
  (mammal & pet) was first named and unnamed, cat stays a mammal, by a stated edge cat→mammal that the
  user never gave. NOTES.md mentions the extra edges, but not this effect, and README.md has neither.
- **Unnaming or removing one hub can use up the memory, whatever the limit.** With 3,000 children and
  3,000 parents, one unnaming turns 6,000 stated edges into 9,000,000, and takes 5 s and 1.5 GB. The
  tickets ask for those edges. A hub of 45,000 each way fits the default limit, and would need 2 billion.

### What's called proved
README.md said that each kind of change is proved to edit the edges as its table says. That's proved
of the helpers, but not of `revise`. In a scratch copy where it made every link and unlink backward,
the claims of `apply`, `edit_in_turn` and `revise` were all still proved. README.md now says that this
part is only tested. The other things that it calls proved match their claims.
