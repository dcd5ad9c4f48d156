// The two lists that a user saves: the edges that were stated, and the originals that are in none.
import ./given { is_given }
import ./order { has_no_repeats }
import ./search { is_graph }

// `parents` has each name's stated parents, by their positions.
pub spec fn is_stated(names: Set<Text>, parents: [List<Size>], child: Text, parent: Text) -> Bool {
  names.position(child) is some(a)
    and names.position(parent) is some(b)
    and a < parents.size
    and parents[a].has(b)
}

pub fn sorted_edges(names: Set<Text>, parents: [List<Size>]) -> List<(Text, Text)> {
  proved require parents.size == names.size, is_graph(parents), has_no_repeats(parents)
  claim every edge: (Text, Text) {
    result.has(edge) == is_stated(names, parents, edge.0, edge.1)
  }

  claim result.all_distinct(edge => edge) and result.is_sorted()

  var edges = List<(Text, Text)>()
  for child, listed in parents {
    invariant edges.all_distinct(edge => edge)

    for at, parent in listed {
      invariant every edge: (Text, Text) {
        edges.has(edge)
          == (is_stated(names, parents[..child], edge.0, edge.1)
            or (names.position(edge.0) == child
              and names.position(edge.1) is some(b)
              and listed[..at].has(b)))
      }

      edges.push((names.key_at(child), names.key_at(parent)))
    }
  }

  edges.sort()
  edges
}

// Returns the names that are in none of the edges, sorted.
pub fn lone_names(names: [Text], edges: [(Text, Text)]) -> List<Text> {
  proved require names.all_distinct(name => name)
  claim every name: Text {
    result.has(name) == (names.has(name) and not is_given(edges, [], name))
  }

  claim result.all_distinct(name => name) and result.is_sorted()

  var linked = Set<Text>()
  for (child, parent) in edges {
    linked.add(child)
    linked.add(parent)
  }

  names.filter(name => not linked.has(name)).sorted()
}
