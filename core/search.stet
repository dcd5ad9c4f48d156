// A depth-first search, which lists a graph's nodes with children first or else finds a circle.
// The package `graph` has one too, but it claims nothing about a cycle that it reports.

// Each node is a child of the one before it, and the first is a child of the last.
pub data Circle { nodes: List<Size> }

pub spec fn is_graph(children: [List<Size>]) -> Bool {
  every listed in children {
    every child in listed { child < children.size }
  }
}

pub spec fn is_circle(children: [List<Size>], nodes: [Size]) -> Bool {
  nodes.size > 0
    and are_different_nodes(children, nodes)
    and (every i in 1..nodes.size { children[nodes[i - 1]].has(nodes[i]) })
    and children[nodes[nodes.size - 1]].has(nodes[0])
}

pub spec fn are_different_nodes(children: [List<Size>], nodes: [Size]) -> Bool {
  (every node in nodes { node < children.size }) and nodes.all_distinct(node => node)
}

pub spec fn has_children_first(children: [List<Size>], nodes: [Size]) -> Bool {
  are_different_nodes(children, nodes) and every at, node in nodes {
    every child in children[node] {
      any earlier in 0..at { nodes[earlier] == child }
    }
  }
}

// Lists the starts and all that's below them, each just after the last of its children.
pub fn postorder(children: [List<Size>], starts: [Size]) -> List<Size> fails Circle {
  proved require is_graph(children), every start in starts { start < children.size }
  claim never panics
  claim terminates
  claim if fails Circle(circle) { is_circle(children, circle.nodes) }
  claim if succeeds {
    has_children_first(children, result) and every start in starts { result.has(start) }
  }

  var search = Search { marks: List.filled(children.size, Mark.unseen), path: [], finished: [] }
  for start in starts {
    invariant search.follows(children) and search.path.is_empty()

    if search.marks[start] is :unseen { search.enter(start) }
    while not search.path.is_empty() {
      decreases (search.unseen_count(), search.path.size, search.children_left(children))

      search.advance(children)
    }
  }

  search.finished
}

// Where a node is, in a search's `path` or its `finished`.
type Mark = unseen | on_path(Size) | finished(Size)

// A node on the path, and how many of its children are known to be finished.
data Visit { node: Size, done: Size }

type Search { marks: List<Mark>, path: List<Visit>, finished: List<Size> }
  claim every at, visit in @path { @marks.get(visit.node) == Mark.on_path(at) }
  claim every at, node in @finished { @marks.get(node) == Mark.finished(at) }
  claim every node, mark in @marks {
    match mark {
      :unseen => true
      :on_path(at) => at < @path.size and @path[at].node == node
      :finished(at) => at < @finished.size and @finished[at] == node
    }
  }

// Looks at the next child of the node that ends the path, or finishes that node if it has no more.
fn Search.advance(edit self, children: [List<Size>]) fails Circle {
  proved require is_graph(children), @follows(children), @path.size > 0
  claim never panics
  claim if fails Circle(circle) { is_circle(children, circle.nodes) }
  claim @follows(children)
  claim every node, mark in old @marks { mark is :unseen or @marks[node] is not :unseen }
  claim if succeeds {
    (@unseen_count(), @path.size, @children_left(children))
      < old (@unseen_count(), @path.size, @children_left(children))
  }

  last = @path.size - 1
  Visit { node, done } = @path[last]
  child = children[node].get(done) else return @leave()
  match @marks[child] {
    :unseen => @enter(child)
    :on_path(at) => fail Circle { nodes: @path[at..].map(visit => visit.node) }
    :finished(_) => @path[last].done += 1
  }
}

fn Search.enter(edit self, node: Size) {
  proved require node < @marks.size, @marks[node] is :unseen

  @marks[node] = :on_path(@path.size)
  @path.push(Visit { node, done: 0 })
}

fn Search.leave(edit self) {
  proved require @path.size > 0

  visit = @path.pop() else panic("the path isn't empty")
  @marks[visit.node] = :finished(@finished.size)
  @finished.push(visit.node)
}

// Whether the path goes down the graph's edges, and no node was finished before its children.
spec fn Search.follows(self, children: [List<Size>]) -> Bool {
  @marks.size == children.size
    and (every at in 1..@path.size { children[@path[at - 1].node].has(@path[at].node) })
    and (every visit in @path {
      visit.done <= children[visit.node].size
        and every i in 0..visit.done { @marks.get(children[visit.node][i]) is some(:finished(_)) }
    })
    and every at, node in @finished {
      every child in children[node] {
        @marks.get(child) is some(:finished(earlier)) and earlier < at
      }
    }
}

spec fn Search.unseen_count(self) -> Int { @marks.count(mark => mark is :unseen) }

spec fn Search.children_left(self, children: [List<Size>]) -> Int {
  visit = @path.last() else return 0
  (children.get(visit.node)?.size else 0) - visit.done
}
