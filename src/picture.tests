import ./tree { seedling, trunk }

test "a picture has each limb, its leaves, its wire and the shape" {
  var tree = seedling(0)
  plain = draw(tree, Shape { style: :broom, size: 200 }).text()
  expect plain.contains(`L0.0 -40.0" stroke="#57402f" stroke-width="2"`)
  expect plain.contains("<title>Limb 1</title>") and plain.contains(`cx="0.0" cy="-40.0"`)
  expect plain.contains(`cx="0" cy="-140" rx="100" ry="60"`)
  expect not plain.contains("stroke-dasharray")

  tree.wire(trunk, 30)
  expect draw(tree, Shape { style: :broom, size: 200 })
    .text()
    .contains(`L20.0 -34.6" stroke="#e08a3c"`)
}

test "the frame has room for every limb" (ends: List<(i16, i16)>) {
  (left, top, side) = frame(ends.map(((x, y)) => Point { x: F64(x), y: F64(y) }))
  for (x, y) in ends { expect left < x < left + side and top < -Int(y) < top + side }
}
