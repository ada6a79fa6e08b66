import ./helpers { parade_on, play }

test "a dancer sees both neighbors and the ground underfoot" {
  var parade = parade_on(4, [(4, -1, :puddle), (3, 2, :cart)])
  play(edit parade, "xexx")
  view = of(parade, 1)
  expect (view.ahead, view.behind) == (Spot { x: -1, y: 1 }, Spot { x: -1, y: -1 })
  expect view.underfoot is :puddle and view.road is none
  expect of(parade, 0).ahead is none and of(parade, 3).behind is none
}

test "the head sees its own row and seven more" {
  parade = parade_on(3, [(0, -1, :puddle), (1, 7, :cart), (2, 8, :lettuce)])
  road = of(parade, 0).road else panic("the head sees the road")
  expect road.rows.flat_map(row => row.filter(square => square.ground is not :cobbles)).size == 1
  expect road.rows[7][1].ground is :cart
}
