// What a caller's edges and nodes say, in terms of their names alone. Only claims use these.
import ./poset { Poset }

pub spec fn is_given(edges: [(Text, Text)], nodes: [Text], name: Text) -> Bool {
  nodes.has(name) or any edge in edges { edge.0 == name or edge.1 == name }
}

pub spec fn has_edge(edges: [(Text, Text)], child: Text, parent: Text) -> Bool {
  any edge in edges { edge.0 == child and edge.1 == parent }
}

// Whether there's at least one name, and each has an edge to the next.
pub spec fn is_walk(edges: [(Text, Text)], names: [Text]) -> Bool {
  names.size > 0 and every i in 1..names.size { has_edge(edges, names[i - 1], names[i]) }
}

// Whether the last name also has an edge back to the first.
pub spec fn is_cycle(edges: [(Text, Text)], names: [Text]) -> Bool {
  is_walk(edges, names) and has_edge(edges, names[names.size - 1], names[0])
}

// Whether zero or more edges lead up from one name to the other.
pub spec fn leads_up(edges: [(Text, Text)], from: Text, to: Text) -> Bool {
  opaque
  any walk: Walk { is_walk_between(edges, walk.names, from, to) }
}

pub spec data Walk { names: List<Text> }

pub spec fn is_walk_between(edges: [(Text, Text)], names: [Text], from: Text, to: Text) -> Bool {
  is_walk(edges, names) and names[0] == from and names[names.size - 1] == to
}

// A hierarchy that anyone might offer as an answer. The node at each name's position has that name,
// and any later nodes are added ones.
pub spec data Completion { names: Set<Text>, poset: Poset }

pub spec fn Completion.size(self) -> Int { @poset.size() }

// Whether every pair has a join and a meet, and the given nodes are there, in just the given order.
pub spec fn Completion.completes(self, edges: [(Text, Text)], nodes: [Text]) -> Bool {
  opaque
  @poset.is_lattice()
    and @names.size <= @size()
    and (every name: Text { @names.has(name) == is_given(edges, nodes, name) })
    and every a in 0..@names.size {
      every b in 0..@names.size {
        @poset.lies_below(a, b) == leads_up(edges, @names.key_at(a), @names.key_at(b))
      }
    }
}

pub proof fn leads_to_itself(edges: [(Text, Text)], name: Text) {
  claim leads_up(edges, name, name)

  walk_leads_up(edges, Walk { names: [name] }, name, name)
}

pub proof fn leads_by_edge(edges: [(Text, Text)], from: Text, next: Text, to: Text) {
  require has_edge(edges, from, next), leads_up(edges, next, to)
  claim leads_up(edges, from, to)

  prove every walk: Walk {
    if is_walk_between(edges, walk.names, next, to) { leads_up(edges, from, to) }
  } by {
    walk_leads_up(edges, Walk { names: [from] + walk.names }, from, to)
  }
}

proof fn walk_leads_up(edges: [(Text, Text)], walk: Walk, from: Text, to: Text) {
  require is_walk_between(edges, walk.names, from, to)
  claim leads_up(edges, from, to)
}
