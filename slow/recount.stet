// Works out the sizes that test/large.stet expects of the random shapes, without the package. Run
// it if you change one of those shapes.
import /tests/counting
import /tests/shapes { Shape, edges_of, expected_size }

fn main() {
  for shape in [Shape.taxonomy, :classes] {
    edges = edges_of(shape)
    last = edges.map(((child, parent)) => max(child, parent)).max() else panic("it has edges")
    fewest = counting.fewest_nodes(last + 1, edges)
    Console.print("{shape.name}: {fewest} nodes")
    if fewest != expected_size(shape) { panic("that isn't the expected size") }
  }
}
