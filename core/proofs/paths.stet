// Lemmas about paths, for the proof that an Order follows its edges.
part of order

proof fn paths_join(parents: [List<Size>]) {
  claim every a in 0..parents.size {
    every b in 0..parents.size {
      every c: Int {
        if has_path(parents, a, b) and has_path(parents, b, c) { has_path(parents, a, c) }
      }
    }
  }
}

// A path is defined by its first edge, but descendants are gathered by its last.
proof fn last_edge(parents: [List<Size>], from: Int, to: Size) {
  require 0 <= from < parents.size, has_path(parents, from, to), from != to
  claim any child in 0..parents.size { parents[child].has(to) and has_path(parents, from, child) }
  decreases parents.size - from

  prove every parent in parents[from] {
    if from < parent < parents.size and parent != to and has_path(parents, parent, to) {
      any child in 0..parents.size { parents[child].has(to) and has_path(parents, from, child) }
    }
  } by {
    last_edge(parents, parent, to)
  }
}

proof fn paths_into(parents: [List<Size>], children: [List<Size>], to: Size) {
  require is_numbered(parents), are_opposite(parents, children), to < parents.size
  claim every from in 0..parents.size {
    has_path(parents, from, to)
      == (from == to or any child in children[to] { has_path(parents, from, child) })
  }

  prove every from in 0..parents.size {
    if from != to and has_path(parents, from, to) {
      any child in children[to] { has_path(parents, from, child) }
    }
  } by {
    last_edge(parents, from, to)
  }

  prove every from in 0..parents.size {
    every child in children[to] {
      if has_path(parents, from, child) { has_path(parents, from, to) }
    }
  }
}
