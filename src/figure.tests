import ./helpers { spots }

fn names_in(pairs: [(Int, Int)]) -> Text {
  Figure.all.filter(figure => figure.is_in(spots(pairs))).map(figure => figure.name).join(" ")
}

expect names_in([(3, 3), (3, 2), (3, 1), (3, 0)]) == ""
expect names_in([(3, 5), (3, 3), (3, 1), (3, 0)]) == "banner"
expect names_in([(3, 3), (3, 2), (2, 2), (2, 1), (3, 1)]) == "coil"
expect names_in([(4, 3), (3, 2), (4, 1), (3, 0)]) == "arch wave"
expect names_in([(0, 0), (1, 1), (2, 2), (3, 3)]) == ""
expect names_in([(0, 0), (1, 1)]) == ""

// A coil's squares aren't a coil if the cloth crosses itself.
expect names_in([(0, 0), (1, 1), (0, 1), (1, 0)]) == ""

test "each figure counts turned, mirrored and from either end, but not with a dancer astray" {
  figure = each(Figure.all)
  var body = figure.shape()
  for _ in 0..each(0..4) {
    body = body.map(spot => Spot { x: 5 - spot.y, y: spot.x + 17 })
  }

  if each(false, true) { body = body.map(spot => Spot { x: 2 - spot.x, y: spot.y }) }
  if each(false, true) { body.reverse() }
  expect figure.is_in(body)
  expect figure.is_in(spots([(-50, 0)]) + body + spots([(50, 0)]))

  for i in 0..body.size {
    var astray = copy body
    astray[i].x += 1
    expect not figure.is_in(astray)
  }
}

test "the cloth allows every figure" {
  shape = each(Figure.all).shape()
  expect Set.of(shape).size == shape.size
  for i in 1..shape.size { expect shape[i].distance(shape[i - 1]) <= 2 }
}
