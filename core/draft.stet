// A hierarchy's originals and stated edges, while a revision edits them. They may have cycles.
part settling, shortcuts, proofs/removals

import ./search

// Why a change is refused.
pub table Reason | explanation: Str {
  already_named  | "the node has a name already"
  name_taken     | "another node has that name"
  not_stated     | "that edge isn't stated"
  unknown_name   | "no node has that name"
  not_named      | "the node has no name"
  name_needed    | "the node wouldn't be there without its name"
}

// A node keeps its number however it's renamed. The old hierarchy's nodes keep their indexes, and
// new ones follow.
//
// Removing a node only takes its name away. An edge is then stated wherever `parents` leads from
// one original to another through nameless nodes alone. Moving the edges at once would take
// quadratic time to remove a long line of ancestors, since each would inherit all the children so
// far. So they're only moved when an original's edges are needed, by `settle` in settling.stet.
pub type Draft {
  numbers: Map<Text, Size>,
  // Only an original has a name.
  names: List<Text?>,
  parents: List<Set<Size>>,
  removals: List<Size>,
  // How many removals there had been when each original was last known to have no removed parent.
  settled_at: List<Size>,
}
  claim @parents.size == @names.size == @settled_at.size
  claim every count in @settled_at { count <= @removals.size }
  claim every name, node in @numbers { node < @names.size and @names[node] == name }
  claim every node, name in @names {
    if name is some(text) { @numbers.get(text) == node }
  }
  claim every listed in @parents {
    every parent in listed { parent < @parents.size }
  }
  claim every node in @removals { node < @names.size and @names[node] is none }
  claim every node, listed in @parents {
    every parent in listed {
      if @names[node] is none {
        @removals.size > 0
      } else if @names[parent] is none {
        any at in @settled_at[node]..@removals.size { @removals[at] == parent }
      }
    }
  }

// How many numbers have been used.
pub spec fn Draft.size(self) -> Int { @names.size }

pub spec fn Draft.has(self, name: Text) -> Bool { @numbers.has(name) }

pub spec fn Draft.number(self, name: Text) -> Size? { @numbers.get(name) }

pub spec fn Draft.name_of(self, node: Int) -> Text? { try @names.get(node) }

pub spec fn Draft.is_called(self, node: Int, name: Text) -> Bool { @numbers.get(name) == node }

pub spec fn Draft.has_removals(self) -> Bool { @removals.size > 0 }

pub spec fn Draft.states(self, child: Text, parent: Text) -> Bool {
  @numbers.get(child) is some(from) and @numbers.get(parent) is some(to) and @leads(from, to)
}

// Starts from a hierarchy of `size` nodes, of which the first are these originals.
pub fn Draft.new(originals: Set<Text>, stated_parents: [List<Size>], size: Size) -> Draft {
  proved require stated_parents.size == originals.size <= size, search.is_graph(stated_parents)
  claim result.size() == size and not result.has_removals()
  claim every name: Text { result.numbers.get(name) == originals.position(name) }
  claim every child: Text {
    every parent: Text {
      result.states(child, parent)
        == (originals.position(child) is some(a)
          and originals.position(parent) is some(b)
          and stated_parents[a].has(b))
    }
  }

  var numbers = Map<Text, Size>()
  for node in 0..originals.size {
    invariant every name: Text {
      numbers.get(name)
        == if originals.position(name) is some(at) and at < node { at } else { none }
    }

    numbers[originals.key_at(node)] = node
  }

  names = List<Text?>.filled_by(size, node => if node < originals.size {
    originals.key_at(node)
  } else {
    none
  })

  parents = List<Set<Size>>.filled_by(size, node => if node < originals.size {
    Set.of(stated_parents[node])
  } else {
    Set()
  })

  started = Draft { numbers, names, parents, removals: [], settled_at: List.filled(size, 0) }
  proof leads_by_steps(started)
  started
}

// Makes one of the old hierarchy's added nodes an original. This has to come before any removal.
pub fn Draft.give_name(edit self, node: Size, name: Str) fails Reason {
  proved require node < @size(), not @has_removals()
  claim @size() == old @size() and not @has_removals()
  claim (fails Reason.already_named) == (old @names[node] is not none)
  claim (fails Reason.name_taken) == (old @names[node] is none and (old self).has(name))
  claim if old @names[node] is none and not (old self).has(name) { succeeds }
  claim if succeeds {
    every other: Text {
      @numbers.get(other) == if other == name { node } else { (old @numbers).get(other) }
    }
  }

  claim @has_edges_of(old self)

  if @names[node] is not none { fail :already_named }
  if @numbers.has(name) { fail :name_taken }
  @numbers[name] = node
  @names[node] = name
  proof leads_by_steps(old self)
  proof leads_by_steps(self)
}

// Returns none for a node that was removed or never had a name.
pub fn Draft.name(self, node: Size) -> Str? {
  proved require node < @size()
  claim result == @name_of(node)

  try @names[node]
}

// Adds an original unless it's there already, and returns its number.
pub fn Draft.add(edit self, name: Str) -> Size {
  claim @size() >= old @size() and @is_called(result, name)
  claim result == ((old @numbers).get(name) else old @size())
  claim every other: Text {
    other == name or @numbers.get(other) == (old @numbers).get(other)
  }

  claim @has_edges_of(old self)

  if @numbers.get(name) is some(node) { return node }
  node = @names.size
  @numbers[name] = node
  @names.push(name)
  @parents.push(Set())
  @settled_at.push(@removals.size)
  proof only_originals_changed(old self, self)
  node
}

pub fn Draft.link(edit self, child: Str, parent: Str) {
  claim @size() >= old @size()
  claim every name: Text {
    @has(name) == ((old self).has(name) or name == child or name == parent)
  }

  claim every name: Text {
    if (old self).has(name) { @numbers.get(name) == (old @numbers).get(name) }
  }

  claim every a: Text {
    every b: Text {
      @states(a, b) == ((old self).states(a, b) or (a == child and b == parent))
    }
  }

  lower = @add(child)
  upper = @add(parent)
  @link_nodes(lower, upper)
}

pub fn Draft.link_nodes(edit self, child: Size, parent: Size) {
  proved require child < @size(),
    parent < @size(),
    @names[child] is not none,
    @names[parent] is not none
  claim @has_nodes_of(old self)
  claim every a: Text {
    every b: Text {
      @states(a, b) == ((old self).states(a, b) or (@is_called(child, a) and @is_called(parent, b)))
    }
  }

  @parents[child].add(parent)
  proof only_originals_changed(old self, self)
}

pub fn Draft.unlink(edit self, child: Str, parent: Str) fails Reason {
  claim @has_nodes_of(old self)
  claim if (old self).states(child, parent) { succeeds } else { fails Reason.not_stated }
  claim every a: Text {
    every b: Text {
      @states(a, b) == ((old self).states(a, b) and not (a == child and b == parent))
    }
  }

  lower = @numbers.get(child) else fail :not_stated
  upper = @numbers.get(parent) else fail :not_stated
  @settle(lower)
  spec settled = self
  was_stated = @parents[lower].swap_remove(upper)
  proof only_originals_changed(settled, self)
  if not was_stated { fail :not_stated }
}

pub fn Draft.rename(edit self, name: Str, new_name: Str) fails Reason {
  claim @size() == old @size()
  claim if not (old self).has(name) {
    fails Reason.unknown_name
  } else if new_name != name and (old self).has(new_name) {
    fails Reason.name_taken
  } else {
    succeeds
  }

  claim if succeeds {
    every other: Text {
      @numbers.get(other) == (old @numbers).get(swapped(other, name, new_name))
    }
  }

  claim if succeeds {
    every a: Text {
      every b: Text {
        @states(a, b) == (old self).states(swapped(a, name, new_name), swapped(b, name, new_name))
      }
    }
  }

  node = @numbers.get(name) else fail :unknown_name
  if new_name != name and @numbers.has(new_name) { fail :name_taken }
  @numbers.swap_remove(name)
  @numbers[new_name] = node
  @names[node] = new_name
  proof only_originals_changed(old self, self)
}

pub fn Draft.remove(edit self, name: Str) fails Reason {
  claim @size() == old @size()
  claim if (old self).has(name) { succeeds } else { fails Reason.unknown_name }
  claim @is_without(name, old self)

  node = @numbers.get(name) else fail :unknown_name
  @numbers.swap_remove(name)
  @names[node] = none
  @removals.push(node)
  proof removal_bridges(old self, self, node)
}

pub fn Draft.originals(self) -> List<Text> {
  claim every name: Text { result.has(name) == @has(name) }
  claim result.all_distinct(name => name)

  @numbers.keys()
}

// Returns the stated edges, sorted and once each.
pub fn Draft.edges(edit self) -> List<(Text, Text)> {
  claim @has_nodes_of(old self) and @has_edges_of(old self)
  claim every child: Text {
    every parent: Text { result.has((child, parent)) == @states(child, parent) }
  }

  claim result.all_distinct(edge => edge) and result.is_sorted()

  for node in 0..@names.size {
    invariant every done in 0..node { @is_nameless(done) or @is_settled(done) }

    if @names[node] is not none { @settle(node) }
  }

  proof leads_by_steps(self)
  var edges = List<(Text, Text)>()
  for node, listed in @parents {
    invariant edges.all_distinct(edge => edge)
    invariant every a: Text {
      every b: Text {
        edges.has((a, b)) == (@states(a, b) and @numbers.get(a) is some(done) and done < node)
      }
    }

    child = @names[node] else continue
    for at in 0..listed.size {
      invariant every a: Text {
        every b: Text {
          edges.has((a, b))
            == (@states(a, b)
              and @numbers.get(a) is some(done)
              and (done < node
                or (done == node
                  and @numbers.get(b) is some(to)
                  and listed.position(to) is some(i)
                  and i < at)))
        }
      }

      parent = @names[listed.key_at(at)] else panic("a settled node has no removed parent")
      edges.push((child, parent))
    }
  }

  edges.sort()
  edges
}

// Whether the same nodes have the same names.
pub spec fn Draft.has_nodes_of(self, other: Draft) -> Bool {
  @names == other.names and identical(@numbers, other.numbers) and @removals == other.removals
}

pub spec fn Draft.has_edges_of(self, other: Draft) -> Bool {
  every child: Text {
    every parent: Text { @states(child, parent) == other.states(child, parent) }
  }
}

// Whether this is the other draft without one original, whose children have its parents instead.
pub spec fn Draft.is_without(self, name: Text, before: Draft) -> Bool {
  (every other: Text {
    @numbers.get(other) == if other == name { none } else { before.numbers.get(other) }
  })
    and every a: Text {
      every b: Text {
        @states(a, b)
          == (a != name
            and b != name
            and (before.states(a, b) or (before.states(a, name) and before.states(name, b))))
      }
    }
}

spec fn swapped(name: Text, a: Text, b: Text) -> Text {
  if name == a { b } else if name == b { a } else { name }
}
