// Revises a hierarchy: edits its stated edges, and completes the result.
part of hierarchy

pub type Change =
  // Makes an added node of the old hierarchy an original, in just the place where it is.
  | name(Node, Text)
  // Makes an original an added node, in just the place where it is. Its edges go as in a removal.
  // It's refused if the completion wouldn't add a node there.
  | unname(Node)
  // Adds an original, unless it's there already.
  | add(Text)
  // States an edge from a child to a parent, and adds either one if it's new.
  | link(Text, Text)
  // Takes away one stated edge, from a child to a parent. What the others imply still holds.
  | unlink(Text, Text)
  // Changes an original's name from the first to the second.
  | rename(Text, Text)
  // Removes an original, and links each of its stated children to each of its stated parents.
  | remove(Text)

// Why a change was refused.
pub type Reason = draft.Reason

// The change at `position` in the list, counting from 0, couldn't be made at its turn. `names` has
// the names that it gave, in order. For `already_named` and `name_needed`, the name that the node
// has comes first.
pub data Refused { position: Size, reason: Reason, names: List<Text> }

Refused is Shown {
  fn text(self) -> Text {
    claim never panics

    listed = if @names.is_empty() { "" } else { " ({@names.join(", ")})" }
    "change {@position}{listed} is refused, since {@reason.explanation}"
  }
}

// A revised hierarchy, and what became of the old one's nodes.
pub type Revision {
  pub readonly hierarchy: Hierarchy,
  // There's one for each old node's index.
  counterparts: List<Node?>,
  old_fingerprint: u64,
}
  claim every counterpart in @counterparts {
    if counterpart is some(node) { @hierarchy.has(node) }
  }

// Makes the changes, and completes the result as a new hierarchy. The namings go first, then the
// unnamings, and then the other changes in order. Cycles and size are only judged at the end. The
// new hierarchy has this one's limit, unless it's given another. It panics if a change has another
// hierarchy's node.
pub fn Hierarchy.revise(self, changes: [Change], max_nodes: Size? = none) -> Revision
    fails Refused | Cycle | TooLarge {
  claim never panics except [Hierarchy.check_nodes_in]
  claim terminates

  // It neither returns nor fails if a change has another hierarchy's node.
  claim @has_nodes_in(changes)

  // The new hierarchy is the very one that its saved lists give, so all that `complete` claims
  // holds.
  claim if succeeds {
    identical(
      result.hierarchy,
      complete(
        result.hierarchy.stated_edges(),
        result.hierarchy.lone_originals(),
        max_nodes else @max_nodes,
      ),
    )
  }

  claim if succeeds {
    every node: Node { result.is_old(node) == @has(node) }
  }

  // An original, or a node that's named, stays that original through renames, until it's removed.
  // That's unless it's unnamed.
  claim if succeeds {
    every index in 0..@size() {
      every name: Text {
        if @starts_with_name(changes, index, name) and not is_unnamed(changes, index) {
          result.hierarchy.is_called(result.counterparts[index], name_after(name, changes))
        }
      }
    }
  }

  // Any other node becomes the meet of what its nearest originals above became.
  claim if succeeds {
    every index in 0..@size() {
      @ends_with_name(changes, index) or @becomes_meet(index, result.hierarchy, result.counterparts)
    }
  }

  // Naming and unnaming change only names. `same_shape_keeps_bounds` adds that joins and meets are
  // kept too.
  claim if succeeds and are_of_names(changes) {
    @has_shape_of(result.hierarchy, result.counterparts)
  }

  // Then the originals are the nodes that had a name or were given one, less those that are
  // unnamed.
  claim if succeeds and are_of_names(changes) {
    every index in 0..@size() {
      result.counterparts[index] is some(node)
        and result.hierarchy.is_original(node) == @ends_with_name(changes, index)
    }
  }

  @check_nodes_in(changes)
  var (edited, named) = @draft_with_namings(changes)
  proof naming_draws(self, changes, edited, named)
  unnamed = @take_names_back(edit edited, changes)
  edit_in_turn(edit edited, changes)

  // These are the lists that a user would save, so completing those gives the very same hierarchy.
  edges = edited.edges()
  lone = stated.lone_names(edited.originals(), edges)
  revised = complete(edges, lone, max_nodes else @max_nodes)
  prove revised.is_completion_of(edited)
  proof saves_what_it_was_given(revised, edges, lone)

  counterparts = @counterparts_in(revised, edited, named, unnamed)
  prove if are_of_names(changes) {
    @has_shape_of(revised, counterparts) and revised.has_originals_of(edited, counterparts)
  } by {
    drawing_keeps_shape(self, edited, revised, counterparts)
  }

  Revision { hierarchy: revised, counterparts, old_fingerprint: @fingerprint }
}

// Returns true if the node is one of the old hierarchy's, as `counterpart` requires.
pub fn Revision.is_old(self, node: Node) -> Bool {
  claim never panics

  node.fingerprint == @old_fingerprint and node.index < @counterparts.size
}

// Returns what an old node became. An original, or a node that was named, stays the same original
// until it's removed. Any other, or one that was unnamed, becomes the meet of the counterparts of
// its nearest originals above, or the top if it had none. It has no counterpart if one of those has
// none, or nothing is left.
pub fn Revision.counterpart(self, node: Node) -> Node? {
  require @is_old(node)
  claim never panics
  claim result == @counterparts[node.index]
  claim if result is some(became) { @hierarchy.has(became) }

  @counterparts[node.index]
}

// Returns the new hierarchy's added nodes that are no old node's counterpart.
pub fn Revision.fresh(self) -> List<Node> {
  claim never panics
  claim result == @hierarchy.added().filter(node => not @counterparts.has(node))

  var is_taken = List.filled(@hierarchy.size(), false)
  for at, counterpart in @counterparts {
    invariant every index in 0..is_taken.size {
      is_taken[index] == @counterparts[..at].has(@hierarchy.node_at(index))
    }

    if counterpart is some(node) { is_taken[node.index] = true }
  }

  @hierarchy.added().filter(node => not is_taken[node.index])
}

// This isn't a `require` on `revise`, since one that has a loop gets each caller in another package
// a `slow-guard` warning, which an allow note here doesn't silence.
fn Hierarchy.check_nodes_in(self, changes: [Change]) {
  claim @has_nodes_in(changes)

  for change in changes {
    if change is :name(node, _) | :unname(node) and not @has(node) {
      panic("a change has another hierarchy's node")
    }
  }
}

// Starts a draft, and makes all the namings. Returns it, and the nodes that were named.
fn Hierarchy.draft_with_namings(self, changes: [Change]) -> (Draft, Set<Size>) fails Refused {
  proved require every change in changes { change is not :name(node, _) or @has(node) }
  claim if succeeds { @is_named_in(changes, result.0, result.1) }
  claim if succeeds { @has_gained(result.0, result.1) }

  var edited = Draft(@names, @stated_parents, @size()), named = Set<Size>()
  for position, change in changes {
    invariant @is_named_in(changes[..position], edited, named) and not edited.has_removals()
    invariant every child: Text {
      every parent: Text { edited.states(child, parent) == @states(child, parent) }
    }

    :name(node, name) = change else continue
    edited.give_name(node.index, name) catch reason {
      var names = change.names()
      if edited.name(node.index) is some(earlier) { names.insert(0, earlier) }
      fail Refused { position, reason, names }
    }

    named.add(node.index)
  }

  spec unlinked = edited
  gained = naming.gained_edges(@lattice, @children_of, @parents_of, named)
  for at, (child, parent) in gained {
    invariant edited.has_nodes_of(unlinked)
    invariant every a: Text {
      every b: Text {
        edited.states(a, b)
          == (@states(a, b)
            or (edited.number(a) is some(x)
              and edited.number(b) is some(y)
              and gained[..at].has((x, y))))
      }
    }

    prove naming.is_gained(@lattice, named, child, parent)
    edited.link_nodes(child, parent)
  }

  (edited, named)
}

// Makes all the unnamings, and returns the nodes that were unnamed.
fn Hierarchy.take_names_back(self, edit edited: Draft, changes: [Change]) -> Set<Size>
    fails Refused {
  proved require @is_drawn_by(edited), edited.size() == @size()
  proved require every change in changes { change is not :unname(node) or @has(node) }
  claim if succeeds {
    @is_drawn_by(edited) and is_unnamed_in(changes, old edited, edited, result)
  }

  var unnamed = Set<Size>()
  for position, change in changes {
    invariant @is_drawn_by(edited)
      and is_unnamed_in(changes[..position], old edited, edited, unnamed)

    :unname(node) = change else continue
    spec earlier = edited
    @unname(edit edited, node.index) catch reason {
      names: List<Text> = if edited.name(node.index) is some(name) { [name] } else { [] }
      fail Refused { position, reason, names }
    }

    proof unnaming_keeps_drawing(self, earlier, edited, node.index)
    unnamed.add(node.index)
  }

  unnamed
}

fn Hierarchy.unname(self, edit edited: Draft, index: Size) fails Reason {
  proved require index < @size() == edited.size()
  claim edited.size() == @size()
  claim if (old edited).name_of(index) is none {
    fails Reason.not_named
  } else if not @would_be_added(index) {
    fails Reason.name_needed
  } else {
    succeeds
  }

  claim if succeeds {
    (old edited).name_of(index) is some(name) and edited.is_without(name, old edited)
  }

  name = copy edited.name(index) else fail :not_named
  if @needs_name(index) { fail :name_needed }
  edited.remove(name)
}

// Returns true if the completion of the other originals would have no node in this one's place. A
// node is only added as the join of its children and the meet of its parents, which it isn't if it
// has just one of either. Naming or unnaming other nodes moves none, so it can't change the answer.
fn Hierarchy.needs_name(self, index: Size) -> Bool {
  proved require index < @size()
  claim result == not @would_be_added(index)

  proof parents_decide(self, index)
  proof children_decide(self, index)
  @size() == 1 or @parents_of[index].size == 1 or @children_of[index].size == 1
}

// Makes the changes other than namings and unnamings.
fn edit_in_turn(edit edited: Draft, changes: [Change]) fails Refused {
  claim edited.size() >= old edited.size()
  claim if succeeds { follows_names(old edited, changes, edited) }
  claim if are_of_names(changes) { succeeds and identical(edited, old edited) }

  for position, change in changes {
    apply(edit edited, change) catch reason {
      fail Refused { position, reason, names: change.names() }
    }
  }
}

fn apply(edit edited: Draft, change: Change) fails Reason {
  claim edited.size() >= old edited.size()
  claim if change is :name(_, _) | :unname(_) { succeeds and identical(edited, old edited) }
  claim if succeeds {
    every node in 0..old edited.size() {
      edited.name_of(node) == change.effect_on((old edited).name_of(node))
    }
  }

  match change {
    :name(_, _) | :unname(_) => {}  // It has been made already.
    :add(name) => _ = edited.add(name)
    :link(child, parent) => edited.link(child, parent)
    :unlink(child, parent) => edited.unlink(child, parent)
    :rename(name, new_name) => edited.rename(name, new_name)
    :remove(name) => edited.remove(name)
  }
}

fn Change.names(self) -> List<Text> {
  match self {
    :unname(_) => []
    :name(_, name) | :add(name) | :remove(name) => [name]
    :link(first, second) | :unlink(first, second) | :rename(first, second) => [first, second]
  }
}

// Returns what each node became in the completion of the draft.
fn Hierarchy.counterparts_in(
  self,
  revised: Hierarchy,
  edited: Draft,
  named: Set<Size>,
  unnamed: Set<Size>,
) -> List<Node?> {
  proved require @size() <= edited.size(),
    every name: Text { revised.names.has(name) == edited.has(name) }
  claim @are_counterparts(revised, edited, named, unnamed, result)

  var found = List<Node?>.filled(@size(), none)
  for turn in 0..@size() {
    invariant found.size == @size() and every counterpart in found {
      if counterpart is some(node) { revised.has(node) }
    }

    invariant every other in 0..@size() {
      if @top_down(other) < turn {
        if @stays_original(other, named, unnamed) {
          revised.is_called(found[other], edited.name_of(other))
        } else {
          @is_meet_above(other, revised, found[..@names.size], found[other])
        }
      }
    }

    index = @top_down(turn)
    spec earlier = found
    found[index] = if @stays_original(index, named, unnamed) {
      revised.find_drafted(edited, index)
    } else {
      @meet_above(index, revised, found[..@names.size])
    }

    prove every other in 0..@size() {
      if @top_down(other) <= turn
          and @is_meet_above(other, revised, earlier[..@names.size], found[other]) {
        @is_meet_above(other, revised, found[..@names.size], found[other])
      }
    } by {
      meet_ignores_lower(
        self,
        other,
        revised,
        earlier[..@names.size],
        found[..@names.size],
        found[other],
      )
    }
  }

  found
}

// Returns the node whose turn it is: the originals from the last to the first, and then the added
// nodes. So each comes after the originals above it, whose counterparts its own may be the meet of.
// Given a node, it returns that node's turn.
fn Hierarchy.top_down(self, turn: Size) -> Size {
  if turn < @names.size { @names.size - 1 - turn } else { turn }
}

// Returns true if the node had a name or was given one, and wasn't unnamed.
fn Hierarchy.stays_original(self, index: Size, named: Set<Size>, unnamed: Set<Size>) -> Bool {
  (index < @names.size or named.has(index)) and not unnamed.has(index)
}

// Returns the original that has the name of one of the draft's nodes.
fn Hierarchy.find_drafted(self, edited: Draft, index: Size) -> Node? {
  proved require index < edited.size()

  @find(try edited.name(index))
}

// Returns the meet of the counterparts of a node's nearest originals above.
fn Hierarchy.meet_above(self, index: Size, revised: Hierarchy, originals: [Node?]) -> Node? {
  proved require originals.size == @names.size, index < @size()
  proved require every original in originals {
    if original is some(node) { revised.has(node) }
  }

  claim if result is some(node) { revised.has(node) }
  claim @is_meet_above(index, revised, originals, result)

  revised.meet_of_all(@nearest_above(index).map(original => originals[original]))
}

// The meet of no nodes is the top. Returns none if a node is missing, or there's no top.
fn Hierarchy.meet_of_all(self, nodes: [Node?]) -> Node? {
  proved require every bound in nodes {
    if bound is some(node) { @has(node) }
  }

  claim (result is none) == (@size() == 0 or nodes.has(none))
  claim if result is some(meet) {
    @has(meet) and every lower in 0..@size() {
      @lattice.lies_below(lower, meet.index) == every bound in nodes { @is_under(lower, bound) }
    }
  }

  // Thousands of nodes may share two parents that each have thousands of runs below them. Starting
  // from the bound with the fewest spares meeting those two for every one.
  var meet = try @top()
  prove every lower in 0..@size() { @lies_below(@node_at(lower), meet) }
  if nodes.min_by(node => @runs_below(node)) is some(smallest) { meet = try smallest }
  for node in nodes { meet = @node_at(@lattice.meet(meet.index, (try node).index)) }

  meet
}

// Returns how many runs of numbers the originals below a node make up. A meet has to walk those.
fn Hierarchy.runs_below(self, bound: Node?) -> Size {
  proved require if bound is some(node) { @has(node) }

  if bound is some(node) { @lattice.cuts[node.index].below.run_count() } else { 0 }
}

// The claims above are written in these terms.

pub spec fn Hierarchy.has_nodes_in(self, changes: [Change]) -> Bool {
  (every change in changes { change is not :name(node, _) or @has(node) })
    and every change in changes { change is not :unname(node) or @has(node) }
}

spec fn are_of_names(changes: [Change]) -> Bool {
  every change in changes { change is :name(_, _) | :unname(_) }
}

spec fn is_named(changes: [Change], index: Int) -> Bool {
  any change in changes { change is :name(node, _) and node.index == index }
}

spec fn is_unnamed(changes: [Change], index: Int) -> Bool {
  any change in changes { change is :unname(node) and node.index == index }
}

// Whether an old node has this name once the namings are made.
spec fn Hierarchy.starts_with_name(self, changes: [Change], index: Int, name: Text) -> Bool {
  @names.position(name) == index or any change in changes {
    change is :name(node, text) and node.index == index and text == name
  }
}

// Whether an old node has a name once the unnamings are made too.
spec fn Hierarchy.ends_with_name(self, changes: [Change], index: Int) -> Bool {
  (index < @names.size or is_named(changes, index)) and not is_unnamed(changes, index)
}

// What an original is called after the changes, or none if it's removed.
spec fn name_after(name: Text?, changes: [Change]) -> Text? {
  last = changes.last() else return name
  last.effect_on(name_after(name, changes[..changes.size - 1]))
}

spec fn Change.effect_on(self, name: Text?) -> Text? {
  match self {
    :rename(from, to) if name == from => to
    :remove(removed) if name == removed => none
    else => name
  }
}

// Whether the node is the original with this name, or else both are none.
spec fn Hierarchy.is_called(self, node: Node?, name: Text?) -> Bool {
  if name is some(text) {
    node is some(found) and @has(found) and @names.position(text) == found.index
  } else {
    node is none
  }
}

spec fn Hierarchy.is_under(self, lower: Int, bound: Node?) -> Bool {
  bound is some(node) and @lattice.lies_below(lower, node.index)
}

// Whether an old node's counterpart is the meet of those of its nearest originals above. It has to
// be none exactly if one of those is, or the revised hierarchy is empty.
spec fn Hierarchy.becomes_meet(
  self,
  index: Int,
  revised: Hierarchy,
  counterparts: [Node?],
) -> Bool {
  0 <= index < counterparts.size
    and @names.size <= counterparts.size
    and @is_meet_above(index, revised, counterparts[..@names.size], counterparts[index])
}

spec fn Hierarchy.is_meet_above(
  self,
  index: Int,
  revised: Hierarchy,
  originals: [Node?],
  meet: Node?,
) -> Bool {
  opaque
  (meet is none)
      == (revised.size() == 0
        or any n in 0..originals.size { @is_nearest_above(index, n) and originals[n] is none })
    and (meet is none or every lower in 0..revised.size() {
      revised.is_under(lower, meet) == every n in 0..originals.size {
        if @is_nearest_above(index, n) { revised.is_under(lower, originals[n]) }
      }
    })
}

spec fn follows_names(before: Draft, changes: [Change], after: Draft) -> Bool {
  every node in 0..before.size() {
    after.name_of(node) == name_after(before.name_of(node), changes)
  }
}

// Whether the draft has the originals and the nodes that the changes name, and no others.
spec fn Hierarchy.is_named_in(self, changes: [Change], edited: Draft, named: Set<Size>) -> Bool {
  edited.size() == @size()
    and (every index: Size { named.has(index) == is_named(changes, index) })
    and (every index in named { @names.size <= index < @size() })
    and (every index in 0..@size() {
      (edited.name_of(index) is not none) == naming.has_name(@lattice, named, index)
    })
    and every index in 0..@size() {
      every name: Text {
        (edited.name_of(index) == name) == @starts_with_name(changes, index, name)
      }
    }
}

// Whether the nodes that the changes unname have lost their names, and no others have.
spec fn is_unnamed_in(changes: [Change], before: Draft, after: Draft, unnamed: Set<Size>) -> Bool {
  after.size() == before.size()
    and (every index: Size { unnamed.has(index) == is_unnamed(changes, index) })
    and every index in 0..before.size() {
      after.name_of(index) == if unnamed.has(index) { none } else { before.name_of(index) }
    }
}

// Whether completing the other nodes would add one in this place, so that it needs no name.
spec fn Hierarchy.would_be_added(self, node: Int) -> Bool {
  @size() > 1 and @is_meet_of_higher(node) and @is_join_of_lower(node)
}

spec fn Hierarchy.is_meet_of_higher(self, node: Int) -> Bool {
  opaque
  every other in 0..@size() {
    @lattice.lies_below(other, node) or any higher in 0..@size() {
      @is_strictly_below(node, higher) and not @lattice.lies_below(other, higher)
    }
  }
}

spec fn Hierarchy.is_join_of_lower(self, node: Int) -> Bool {
  opaque
  every other in 0..@size() {
    @lattice.lies_below(node, other) or any lower in 0..@size() {
      @is_strictly_below(lower, node) and not @lattice.lies_below(lower, other)
    }
  }
}

// Whether the draft's edges are the old stated ones, and those that the named nodes gain.
spec fn Hierarchy.has_gained(self, edited: Draft, named: Set<Size>) -> Bool {
  every child: Text {
    every parent: Text {
      edited.states(child, parent)
        == (@states(child, parent)
          or (edited.number(child) is some(a)
            and edited.number(parent) is some(b)
            and naming.is_gained(@lattice, named, a, b)))
    }
  }
}

// Whether the hierarchy has the draft's originals and stated edges.
spec fn Hierarchy.is_completion_of(self, edited: Draft) -> Bool {
  (every name: Text { @names.has(name) == edited.has(name) }) and every child: Text {
    every parent: Text { @states(child, parent) == edited.states(child, parent) }
  }
}

spec fn Hierarchy.are_counterparts(
  self,
  revised: Hierarchy,
  edited: Draft,
  named: Set<Size>,
  unnamed: Set<Size>,
  counterparts: [Node?],
) -> Bool {
  counterparts.size == @size() and every index, counterpart in counterparts {
    (if counterpart is some(node) { revised.has(node) })
      and if (index < @names.size or named.has(index)) and not unnamed.has(index) {
        revised.is_called(counterpart, edited.name_of(index))
      } else {
        @becomes_meet(index, revised, counterparts)
      }
  }
}

// Whether each counterpart is an original exactly if the draft has a name for its node.
spec fn Hierarchy.has_originals_of(self, edited: Draft, counterparts: [Node?]) -> Bool {
  every index, counterpart in counterparts {
    counterpart is some(node) and @is_original(node) == (edited.name_of(index) is not none)
  }
}

// Whether the counterparts pair off the old nodes with the new ones, and keep their order.
spec fn Hierarchy.has_shape_of(self, revised: Hierarchy, counterparts: [Node?]) -> Bool {
  opaque
  revised.size() == @size() == counterparts.size
    and (every node: Node { counterparts.has(node) == revised.has(node) })
    and every a in 0..@size() {
      every b in 0..@size() {
        counterparts[a] is some(new_a)
          and counterparts[b] is some(new_b)
          and revised.has(new_a)
          and revised.lies_below(new_a, new_b) == @lattice.lies_below(a, b)
      }
    }
}
