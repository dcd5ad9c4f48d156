// A hierarchy's originals and stated edges, while a revision edits them. They may have cycles.
import ./search

// Why a change is refused.
pub table Reason | explanation: Str {
  already_named  | "the node has a name already"
  name_taken     | "another node has that name"
  not_stated     | "that edge isn't stated"
  unknown_name   | "no node has that name"
}

// A removed node with at most this many parents is skipped over once it has been passed through.
const few_parents = 32

// A node keeps its number however it's renamed. The old hierarchy's nodes keep their indexes, and
// new ones follow.
//
// Removing a node only takes its name away. An edge is then stated wherever `parents` leads from
// one original to another through nameless nodes alone. Moving the edges at once would take
// quadratic time to remove a long line of ancestors, since each would inherit all the children so
// far.
pub type Draft {
  numbers: Map<Text, Size>,
  // Only an original has a name.
  names: List<Text?>,
  parents: List<Set<Size>>,
  removals: List<Size>,
  // How many removals there had been when each original was last known to have no removed parent.
  settled_at: List<Size>,
}
  claim @parents.size == @names.size == @settled_at.size
  claim every count in @settled_at { count <= @removals.size }
  claim every name, node in @numbers { node < @names.size and @names[node] == name }
  claim every node, name in @names {
    if name is some(text) { @numbers.get(text) == node }
  }
  claim every listed in @parents {
    every parent in listed { parent < @parents.size }
  }

// Starts from a hierarchy of `size` nodes, of which the first are these originals.
pub fn Draft.new(originals: Set<Text>, stated_parents: [List<Size>], size: Size) -> Draft {
  proved require stated_parents.size == originals.size <= size, search.is_graph(stated_parents)

  var numbers = Map<Text, Size>()
  var names = List<Text?>.filled(size, none), parents = List.filled(size, Set<Size>())
  for node, listed in stated_parents {
    numbers[originals.key_at(node)] = node
    names[node] = originals.key_at(node)
    parents[node] = Set.of(listed)
  }

  Draft { numbers, names, parents, removals: [], settled_at: List.filled(size, 0) }
}

// Makes one of the old hierarchy's added nodes an original. This has to come before any removal.
pub fn Draft.give_name(edit self, node: Size, name: Str) fails Reason {
  proved require node < @names.size

  if @names[node] is not none { fail :already_named }
  if @numbers.has(name) { fail :name_taken }
  @numbers[name] = node
  @names[node] = name
}

// Returns none for a node that was removed or never had a name.
pub fn Draft.name(self, node: Size) -> Str? {
  proved require node < @names.size

  try @names[node]
}

// Adds an original unless it's there already, and returns its number.
pub fn Draft.add(edit self, name: Str) -> Size {
  if @numbers.get(name) is some(node) { return node }
  node = @names.size
  @numbers[name] = node
  @names.push(name)
  @parents.push(Set())
  @settled_at.push(@removals.size)
  node
}

pub fn Draft.link(edit self, child: Str, parent: Str) {
  lower = @add(child)
  upper = @add(parent)
  @link_nodes(lower, upper)
}

pub fn Draft.link_nodes(edit self, child: Size, parent: Size) {
  proved require child < @names.size, parent < @names.size

  @parents[child].add(parent)
}

pub fn Draft.unlink(edit self, child: Str, parent: Str) fails Reason {
  lower = @numbers.get(child) else fail :not_stated
  upper = @numbers.get(parent) else fail :not_stated
  @settle(lower)
  if not @parents[lower].swap_remove(upper) { fail :not_stated }
}

pub fn Draft.rename(edit self, name: Str, new_name: Str) fails Reason {
  node = @numbers.get(name) else fail :unknown_name
  if new_name != name and @numbers.has(new_name) { fail :name_taken }
  @numbers.swap_remove(name)
  @numbers[new_name] = node
  @names[node] = new_name
}

pub fn Draft.remove(edit self, name: Str) fails Reason {
  node = @numbers.swap_remove(name) else fail :unknown_name
  @names[node] = none
  @removals.push(node)
}

// Replaces an original's removed parents with the originals that they lead to.
fn Draft.settle(edit self, node: Size) {
  proved require node < @names.size

  removed = @removed_parents(node)
  var reached = Set.of(removed), done = 0
  while done < reached.size {
    decreases @names.size - done

    next = reached.key_at(done)
    if @names[next] is none { reached.add_all(@parents[next]) }
    done += 1
  }

  for parent in removed { @parents[node].swap_remove(parent) }
  @settled_at[node] = @removals.size

  // A parent usually has a higher number than its child, so this shortens each path from the top.
  for other in reached.keys().sorted_by(other => -other) {
    if @names[other] is none { @shorten(other) } else { @parents[node].add(other) }
  }
}

// Either list may be huge while the other is short, so this looks through the shorter.
fn Draft.removed_parents(self, node: Size) -> List<Size> {
  proved require node < @names.size

  recent = @removals[@settled_at[node]..]
  if recent.size < @parents[node].size {
    recent.filter(other => @parents[node].has(other))
  } else {
    @parents[node].keys().filter(parent => @names[parent] is none)
  }
}

// Has a removed node skip over its removed parents, so that the next search through it is shorter.
// Those that have many parents stay, or a line of removed nodes could take quadratic memory.
fn Draft.shorten(edit self, node: Size) {
  proved require node < @names.size

  var further = Set<Size>()
  for parent in @parents[node] {
    if @names[parent] is none and @parents[parent].size <= few_parents {
      further.add_all(@parents[parent])
    } else {
      further.add(parent)
    }
  }

  @parents[node] = further
}

pub fn Draft.originals(self) -> List<Text> { @numbers.keys() }

// Returns the stated edges, sorted and once each.
pub fn Draft.edges(edit self) -> List<(Text, Text)> {
  for node in 0..@names.size {
    if @names[node] is not none { @settle(node) }
  }

  var edges = List<(Text, Text)>()
  for node, listed in @parents {
    child = @names[node] else continue
    for number in listed {
      if @names[number] is some(parent) { edges.push((child, parent)) }
    }
  }

  edges.sort()
  edges
}
