// Checks what happens when a Node is used with a Hierarchy that it didn't come from.
import hierarchy
import sim
import tasks

test "a node from before an edge was added isn't taken for another one" {
  before = hierarchy.complete([("cat", "animal"), ("fern", "plant")])
  after = hierarchy.complete([("moss", "plant"), ("cat", "animal"), ("fern", "plant")])
  cat = before.find("cat") else panic("it's in an edge")
  plant = after.find("plant") else panic("it's in an edge")

  sim.allow_panics(1)
  expect tasks.isolated(() => after.is_a(cat, plant)) fails tasks.StopReport { reason: :panic, .. }
}
