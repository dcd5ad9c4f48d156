// Completes and revises ordinary hierarchies, with their edges in order and shuffled. Each has to
// give exactly the right answer within a limit. Name some cases as arguments to run only those.
import hierarchy { Change, Description, Hierarchy, Node }
import random
import tasks
import /tests/edges { Edges }
import /tests/families { copies, kinds, line, nullable, roles, to_root, versions }
import /tests/timing { exit_code, is_wanted, passes_within }

const limits = tasks.Limits { cpu: :total(10s), memory: 1_000_000_000 }

type Case =
  | implied_edges
  | linked_implied_edges
  | many_lines
  | two_admins
  | more_admins
  | two_nulls
  | rooted_features
  | named_top
  | many_rooted_features
  | named_bottom
  | removed_kinds
  | more_removed_kinds

fn run(case: Case, is_shuffled: Bool) {
  match case {
    :implied_edges => check_rooted_line(completed(line(2_000) + to_root("v", 2_000), is_shuffled))
    :linked_implied_edges => {
      before = completed(line(2_000) + to_root("v", 1), is_shuffled)
      revision = before.revise(List.filled_by(1_999, i => Change.link("v{i + 1}", "root")))
      check_rooted_line(revision.hierarchy)
      check(revision.fresh().is_empty(), "what's fresh")
    }
    :many_lines => {
      h = completed(copies(150, line(300) + to_root("v", 300)), is_shuffled)
      check_counts(h, 90_002, 135_000, ["(bottom)"])
    }
    :two_admins => check_roles(8_000, ["admin", "auditor"], is_shuffled)
    :more_admins => {
      check_roles(49_000, ["admin", "auditor", "owner"], is_shuffled)
      check_roles(8_000, List.filled_by(30, n => "admin {n}"), is_shuffled)
    }
    :two_nulls => {
      check_nullable(10_000, is_shuffled)
      check_nullable(49_000, is_shuffled)
    }
    :rooted_features => {
      for n in [1_000, 33_000] {
        check_rooted_features(n, completed(versions(n) + to_root("feat", n), is_shuffled))
      }
    }
    :named_top => {
      before = completed(versions(1_000), is_shuffled)
      revision = before.revise([:name(before.top() else panic("it isn't empty"), "root")])
      check_rooted_features(1_000, revision.hierarchy)
      check(revision.fresh().is_empty(), "what's fresh")
    }
    :many_rooted_features => {
      h = completed(copies(100, versions(300) + to_root("feat", 300)), is_shuffled)
      check_counts(h, 90_002, 149_900, ["(bottom)"])
      two = completed(copies(2, versions(15_000) + to_root("feat", 15_000)), is_shuffled)
      check_counts(two, 90_002, 149_998, ["(bottom)"])
    }
    :named_bottom => check_naming_the_bottom(20_000, is_shuffled)
    :removed_kinds => check_removing_kinds(10_000, 33, is_shuffled)
    :more_removed_kinds => check_removing_kinds(5_000, 100, is_shuffled)
  }
}

fn check_rooted_line(h: Hierarchy) {
  check_counts(h, 4_002, 6_000, ["(bottom)"])
  check(h.stated_edges().size == 5_999, "the number of stated edges")
  check(h.children(node(h, "root")) == [node(h, "v0")], "the root's child")
  check(join(h, "app500", "app1500") == node(h, "v500"), "the apps' join")
}

fn check_roles(n: Size, admins: [Text], is_shuffled: Bool) {
  h = completed(roles(n, admins), is_shuffled)
  shared = join(h, admins[0], admins[1])
  check_counts(h, 2 * n + admins.size + 3, 4 * n + 2 * admins.size, [
    "(top)",
    "(bottom)",
    h.label(shared),
  ])
  check(shared == meet(h, "p1", "p2"), "the admins' join")
  check(join(h, "u1", admins[0]) == node(h, "p1"), "a user's join with an admin")
}

fn check_nullable(n: Size, is_shuffled: Bool) {
  h = completed(nullable(n, ["null", "undefined"]), is_shuffled)
  shared = join(h, "null", "undefined")
  check_counts(h, 2 * n + 4, 5 * n, ["(bottom)", h.label(shared)])
  above = List<Text>.filled_by(n - 1, i => "C{i + 1}?").sorted()
  check(
    h.describe(shared) == Description { above, below: ["null", "undefined"] },
    "the nulls' join",
  )
  check(join(h, "C1", "null") == node(h, "C1?"), "a class's join with null")
}

fn check_rooted_features(n: Size, h: Hierarchy) {
  check_counts(h, 3 * n + 2, 5 * n - 1, ["(bottom)"])
  check(h.stated_edges() == (versions(n) + to_root("feat", n)).sorted(), "what's stated")
  check(meet(h, "feat10", "feat20") == node(h, "v20"), "the features' meet")
  check(join(h, "feat10", "feat20") == node(h, "root"), "the features' join")
}

fn check_naming_the_bottom(n: Size, is_shuffled: Bool) {
  before = completed(versions(n), is_shuffled)
  revision = before.revise([:name(before.bottom() else panic("it isn't empty"), "nothing")])
  check_counts(revision.hierarchy, 3 * n + 2, 5 * n - 1, ["(top)"])
  check(revision.fresh().is_empty(), "what's fresh")
  gained: Edges = List.filled_by(n, i => ("nothing", "app{i}"))
  check(revision.hierarchy.stated_edges() == (versions(n) + gained).sorted(), "what's stated")
}

fn check_removing_kinds(n: Size, k: Size, is_shuffled: Bool) {
  before = completed(kinds(n, k), is_shuffled)
  check(before.size() == 2 * n + k + 4, "the number of nodes before")
  removals = List.filled_by(n, i => Change.remove("kind{i}"))
  revision = before.revise([Change.remove("hub")] + removals)
  h = revision.hierarchy
  shared = join(h, "leaf0", "leaf1")
  check_counts(h, n + k + 3, 2 * (n + k), ["(top)", "(bottom)", h.label(shared)])
  check(shared == meet(h, "g0", "g1"), "the leaves' join")
  check(revision.fresh().is_empty(), "what's fresh")

  stated = h.stated_edges()
  check(
    stated.size == n * k
      and stated.all(edge => edge.0.starts_with("leaf") and edge.1.starts_with("g")),
    "what's stated",
  )
}

fn completed(take edges: Edges, is_shuffled: Bool) -> Hierarchy {
  var rng = random.new(5)
  if is_shuffled { rng.shuffle(edit edges) }
  hierarchy.complete(edges)
}

fn node(h: Hierarchy, name: Str) -> Node { h.find(name) else panic("{name} is missing") }

fn join(h: Hierarchy, a: Str, b: Str) -> Node { h.join(node(h, a), node(h, b)) }

fn meet(h: Hierarchy, a: Str, b: Str) -> Node { h.meet(node(h, a), node(h, b)) }

fn check(is_right: Bool, what: Str) {
  if not is_right { panic("{what} is wrong") }
}

fn check_counts(h: Hierarchy, nodes: Size, direct_edges: Size, added_labels: [Text]) {
  check(h.size() == nodes, "the number of nodes")
  check(h.edges().size == direct_edges, "the number of direct edges")
  check(h.added().map(added => h.label(added)).sorted() == added_labels.sorted(), "what's added")
}

fn main() -> u8 {
  var results = List<Bool>()
  for case in Case.all.filter(case => is_wanted(case.name)) {
    results.push(passes_within(limits, case.name, () => run(case, is_shuffled: false)))
    results.push(passes_within(limits, "{case.name}, shuffled", () => run(case, is_shuffled: true)))
  }

  exit_code(results)
}
