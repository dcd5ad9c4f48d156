// Revises a hierarchy: edits its stated edges, and completes the result.
part of hierarchy

pub type Change =
  // Makes an added node of the old hierarchy an original, in just the place where it is.
  | name(Node, Text)
  // Adds an original, unless it's there already.
  | add(Text)
  // States an edge from a child to a parent, and adds either one if it's new.
  | link(Text, Text)
  // Takes away one stated edge, from a child to a parent. What the others imply still holds.
  | unlink(Text, Text)
  // Changes an original's name from the first to the second.
  | rename(Text, Text)
  // Removes an original, and links each of its stated children to each of its stated parents.
  | remove(Text)

// Why a change was refused.
pub type Reason = draft.Reason

// The change at `position` in the list, counting from 0, couldn't be made at its turn. `names` has
// the names that it gave, in order. For `already_named`, the name that the node has comes first.
pub data Refused { position: Size, reason: Reason, names: List<Text> }

Refused is Shown {
  fn text(self) -> Text {
    "change {@position} ({@names.join(", ")}) is refused, since {@reason.explanation}"
  }
}

pub type Revision { pub readonly hierarchy: Hierarchy }

// Makes the changes, and completes the result as a new hierarchy. The namings go first, and then
// the other changes in order. Cycles and size are only judged at the end. The new hierarchy has
// this one's limit, unless it's given another.
pub fn Hierarchy.revise(self, changes: [Change], max_nodes: Size? = none) -> Revision
    fails Refused | Cycle | TooLarge {
  require changes.all(change => change is not :name(node, _) or @has(node))

  var edited = Draft(@names, @stated_parents, @size())
  _ = @name_nodes(edit edited, changes)
  for position, change in changes {
    apply(edit edited, change) catch reason {
      fail Refused { position, reason, names: change.names() }
    }
  }

  // These are the lists that a user would save, so completing those gives the very same hierarchy.
  edges = edited.edges()
  lone = stated.lone_names(edited.originals(), edges)
  Revision { hierarchy: complete(edges, lone, max_nodes else @max_nodes) }
}

// Makes all the namings, and returns the nodes that were named.
fn Hierarchy.name_nodes(self, edit edited: Draft, changes: [Change]) -> Set<Size> fails Refused {
  var named = Set<Size>()
  for position, change in changes {
    :name(node, name) = change else continue
    edited.give_name(node.index, name) catch reason {
      var names = change.names()
      if edited.name(node.index) is some(earlier) { names.insert(0, earlier) }
      fail Refused { position, reason, names }
    }

    named.add(node.index)
  }

  for (child, parent) in naming.gained_edges(@lattice, @children_of, @parents_of, named) {
    edited.link_nodes(child, parent)
  }

  named
}

fn apply(edit edited: Draft, change: Change) fails Reason {
  match change {
    :name(_, _) => {}  // It has been made already.
    :add(name) => _ = edited.add(name)
    :link(child, parent) => edited.link(child, parent)
    :unlink(child, parent) => edited.unlink(child, parent)
    :rename(name, new_name) => edited.rename(name, new_name)
    :remove(name) => edited.remove(name)
  }
}

fn Change.names(self) -> List<Text> {
  match self {
    :name(_, name) | :add(name) | :remove(name) => [name]
    :link(first, second) | :unlink(first, second) | :rename(first, second) => [first, second]
  }
}
