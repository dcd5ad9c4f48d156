// Revises a hierarchy: edits its stated edges, and completes the result.
part of hierarchy

pub type Change =
  // Makes an added node of the old hierarchy an original, in just the place where it is.
  | name(Node, Text)
  // Adds an original, unless it's there already.
  | add(Text)
  // States an edge from a child to a parent, and adds either one if it's new.
  | link(Text, Text)
  // Takes away one stated edge, from a child to a parent. What the others imply still holds.
  | unlink(Text, Text)
  // Changes an original's name from the first to the second.
  | rename(Text, Text)
  // Removes an original, and links each of its stated children to each of its stated parents.
  | remove(Text)

// Why a change was refused.
pub type Reason = draft.Reason

// The change at `position` in the list, counting from 0, couldn't be made at its turn. `names` has
// the names that it gave, in order. For `already_named`, the name that the node has comes first.
pub data Refused { position: Size, reason: Reason, names: List<Text> }

Refused is Shown {
  fn text(self) -> Text {
    "change {@position} ({@names.join(", ")}) is refused, since {@reason.explanation}"
  }
}

// A revised hierarchy, and what became of the old one's nodes.
pub type Revision {
  pub readonly hierarchy: Hierarchy,
  // There's one for each old node's index.
  counterparts: List<Node?>,
  old_fingerprint: u64,
}

// Makes the changes, and completes the result as a new hierarchy. The namings go first, and then
// the other changes in order. Cycles and size are only judged at the end. The new hierarchy has
// this one's limit, unless it's given another.
pub fn Hierarchy.revise(self, changes: [Change], max_nodes: Size? = none) -> Revision
    fails Refused | Cycle | TooLarge {
  require changes.all(change => change is not :name(node, _) or @has(node))

  var edited = Draft(@names, @stated_parents, @size())
  named = @name_nodes(edit edited, changes)
  for position, change in changes {
    apply(edit edited, change) catch reason {
      fail Refused { position, reason, names: change.names() }
    }
  }

  // These are the lists that a user would save, so completing those gives the very same hierarchy.
  edges = edited.edges()
  lone = stated.lone_names(edited.originals(), edges)
  revised = complete(edges, lone, max_nodes else @max_nodes)

  // An added node's counterpart depends on those of the originals, which come before it.
  var counterparts = List<Node?>()
  for index in 0..@size() {
    counterparts.push(
      if index < @names.size or named.has(index) {
        revised.find_if_named(edited.name(index))
      } else {
        revised.meet_of_all(@nearest_above(index).map(original => counterparts[original]))
      }
    )
  }

  Revision { hierarchy: revised, counterparts, old_fingerprint: @fingerprint }
}

// Returns true if the node is one of the old hierarchy's, as `counterpart` requires.
pub fn Revision.is_old(self, node: Node) -> Bool {
  node.fingerprint == @old_fingerprint and node.index < @counterparts.size
}

// Returns what an old node became. An original, or a node that was named, stays the same original
// until it's removed. Any other becomes the meet of the counterparts of its nearest originals
// above, or the top if it had none. It has no counterpart if one of those was removed, or nothing
// is left.
pub fn Revision.counterpart(self, node: Node) -> Node? {
  require @is_old(node)

  @counterparts[node.index]
}

// Returns the new hierarchy's added nodes that are no old node's counterpart.
pub fn Revision.fresh(self) -> List<Node> {
  var is_taken = List.filled(@hierarchy.size(), false)
  for counterpart in @counterparts {
    if counterpart is some(node) { is_taken[node.index] = true }
  }

  @hierarchy.added().filter(node => not is_taken[node.index])
}

fn Hierarchy.find_if_named(self, name: Str?) -> Node? { @find(try name) }

// Returns the nearest originals above an added node.
fn Hierarchy.nearest_above(self, node: Size) -> List<Size> {
  @lattice.order.lowest(@lattice.cuts[node].above)
}

// The meet of no nodes is the top. Returns none if a node is missing, or there's no top.
fn Hierarchy.meet_of_all(self, nodes: [Node?]) -> Node? {
  var meet = try @top()
  for node in nodes { meet = @meet(meet, try node) }
  meet
}

// Makes all the namings, and returns the nodes that were named.
fn Hierarchy.name_nodes(self, edit edited: Draft, changes: [Change]) -> Set<Size> fails Refused {
  var named = Set<Size>()
  for position, change in changes {
    :name(node, name) = change else continue
    edited.give_name(node.index, name) catch reason {
      var names = change.names()
      if edited.name(node.index) is some(earlier) { names.insert(0, earlier) }
      fail Refused { position, reason, names }
    }

    named.add(node.index)
  }

  for (child, parent) in naming.gained_edges(@lattice, @children_of, @parents_of, named) {
    edited.link_nodes(child, parent)
  }

  named
}

fn apply(edit edited: Draft, change: Change) fails Reason {
  match change {
    :name(_, _) => {}  // It has been made already.
    :add(name) => _ = edited.add(name)
    :link(child, parent) => edited.link(child, parent)
    :unlink(child, parent) => edited.unlink(child, parent)
    :rename(name, new_name) => edited.rename(name, new_name)
    :remove(name) => edited.remove(name)
  }
}

fn Change.names(self) -> List<Text> {
  match self {
    :name(_, name) | :add(name) | :remove(name) => [name]
    :link(first, second) | :unlink(first, second) | :rename(first, second) => [first, second]
  }
}
