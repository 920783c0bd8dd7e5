import ./tree { seedling, trunk }

test "a picture has each limb, its leaves, its wire and the shape" {
  var tree = seedling(0)
  plain = draw(tree, Shape { style: :broom, size: 200 }).text()
  expect plain.contains(`L0.0 -40.0" stroke="#57402f" stroke-width="2"`)
  expect plain.contains("<title>Limb 1</title>") and plain.contains(`cx="0.0" cy="-40.0"`)
  expect plain.contains(`cx="0" cy="-140" rx="100" ry="60"`)
  expect not plain.contains("stroke-dasharray")

  tree.wire(trunk, 30)
  expect draw(tree, Shape { style: :broom, size: 200 })
    .text()
    .contains(`L20.0 -34.6" stroke="#e08a3c"`)
}

test "a number is at its limb's middle, over all else, and the picture is otherwise the same" {
  var tree = seedling(0)
  tree.sprout(trunk, :tip, 90, 20)
  broom = Shape { style: :broom, size: 200 }
  (plain, numbered) = (draw(tree, broom).text(), draw(tree, broom, with_numbers: true).text())
  (below, numbers) = numbered.cut_text("<g font-family")
  expect plain == "{below}\n</svg>" and not plain.contains("<text")
  expect numbers?.contains(`<text x="0.0" y="-20.0" dy="0.35em" fill="black"`) == true
  expect numbers?.contains(`<text x="10.0" y="-40.0" dy="0.35em" fill="red"`) == true
}

test "the frame has room for every limb" (ends: List<(i16, i16)>) {
  (left, top, side) = frame(ends.map(((x, y)) => Point { x: F64(x), y: F64(y) }))
  for (x, y) in ends { expect left < x < left + side and top < -Int(y) < top + side }
}
