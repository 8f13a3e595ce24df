import ../rules/examples
import ../rules/notation
import ../support/generated { Sketch }

fn span(from: Point, to: Point) -> Box {
  Box {
    x: min(from.x, to.x),
    y: min(from.y, to.y),
    width: (to.x - from.x).abs(),
    height: (to.y - from.y).abs(),
  }
}

fn collide(a: Box, b: Box) -> Bool {
  a.x < b.x + b.width and b.x < a.x + a.width and a.y < b.y + b.height and b.y < a.y + a.height
}

test "December's tables are in columns by how far they are from the intake" {
  scheme = examples.december()
  expect columns.assign(scheme).values() == [0, 1, 1, 1, 2, 3, 3, 3, 3, 3, 3, 3, 3]
  returning = Layout(scheme).wires.filter(wire => wire.goes_back)
  expect returning.map(wire => scheme.tables[wire.table].name) == ["Northeast"]
}

test "every card is in the picture, and clear of the others" (sketch: Sketch) {
  layout = Layout(sketch.scheme())
  expect layout.boxes.size == 8
  for place, box in layout.boxes {
    expect layout.bounds.has(Point { x: box.x, y: box.y })
    expect layout.bounds.has(Point { x: box.x + box.width, y: box.y + box.height })
    expect layout.boxes.all((other, it) => other == place or not collide(box, it))
  }
}

test "every wire runs from its bin to its place, and crosses no card" (sketch: Sketch) {
  scheme = sketch.scheme()
  layout = Layout(scheme)
  expect layout.wires.size == sketch.bins.count(bin => bin.3 is not :nowhere)
  for wire in layout.wires {
    expect scheme.tables[wire.table].bins[wire.bin].wire == wire.to
    expect wire.points.first() == layout.outlet(scheme, wire.table, wire.bin)
    expect wire.points.last() == layout.boxes[wire.to].inlet()
    for i in 1..wire.points.size {
      expect layout.bounds.has(wire.points[i])
      expect not layout.boxes.any(
        (_, box) => collide(box, span(wire.points[i - 1], wire.points[i]))
      )
    }
  }
}

test "a long label wraps, and a very long one is cut short" {
  expect cards.label_lines(notation.read_ranges("000-005, 010-069, 100"))
    == ["000–005, 010–069", "100"]
  expect cards.label_lines(
    notation.read_ranges("10001-10005, 20001-20005, 30001-30005, 40001-40005, 500")
  ) == ["10001–10005", "20001–20005", "and 3 more"]
  expect cards.shortened("São Paulo", 5) == "São …"
}
