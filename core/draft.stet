// A hierarchy's originals and stated edges, while a revision edits them. They may have cycles.
import ./search

// Why a change is refused.
pub table Reason | explanation: Str {
  name_taken     | "another node has that name"
  not_stated     | "that edge isn't stated"
  unknown_name   | "no node has that name"
}

// A node keeps its number however it's renamed. The old hierarchy's nodes keep their indexes, and
// new ones follow.
pub type Draft {
  numbers: Map<Text, Size>,
  // Only an original has a name.
  names: List<Text?>,
  parents: List<Set<Size>>,
}
  claim @parents.size == @names.size
  claim every name, node in @numbers { node < @names.size and @names[node] == name }
  claim every node, name in @names {
    if name is some(text) { @numbers.get(text) == node }
  }
  claim every listed in @parents {
    every parent in listed { parent < @parents.size }
  }

// Starts from a hierarchy of `size` nodes, of which the first are these originals.
pub fn Draft.new(originals: Set<Text>, stated_parents: [List<Size>], size: Size) -> Draft {
  proved require stated_parents.size == originals.size <= size, search.is_graph(stated_parents)

  var numbers = Map<Text, Size>()
  var names = List<Text?>.filled(size, none), parents = List.filled(size, Set<Size>())
  for node, listed in stated_parents {
    numbers[originals.key_at(node)] = node
    names[node] = originals.key_at(node)
    parents[node] = Set.of(listed)
  }

  Draft { numbers, names, parents }
}

// Adds an original unless it's there already, and returns its number.
pub fn Draft.add(edit self, name: Str) -> Size {
  if @numbers.get(name) is some(node) { return node }
  node = @names.size
  @numbers[name] = node
  @names.push(name)
  @parents.push(Set())
  node
}

pub fn Draft.link(edit self, child: Str, parent: Str) {
  lower = @add(child)
  upper = @add(parent)
  @parents[lower].add(upper)
}

pub fn Draft.unlink(edit self, child: Str, parent: Str) fails Reason {
  lower = @numbers.get(child) else fail :not_stated
  upper = @numbers.get(parent) else fail :not_stated
  if not @parents[lower].swap_remove(upper) { fail :not_stated }
}

pub fn Draft.rename(edit self, name: Str, new_name: Str) fails Reason {
  node = @numbers.get(name) else fail :unknown_name
  if new_name != name and @numbers.has(new_name) { fail :name_taken }
  @numbers.swap_remove(name)
  @numbers[new_name] = node
  @names[node] = new_name
}

pub fn Draft.originals(self) -> List<Text> { @numbers.keys() }

// Returns the stated edges, sorted and once each.
pub fn Draft.edges(self) -> List<(Text, Text)> {
  var edges = List<(Text, Text)>()
  for node, listed in @parents {
    child = @names[node] else continue
    for number in listed {
      if @names[number] is some(parent) { edges.push((child, parent)) }
    }
  }

  edges.sort()
  edges
}
