import ./grid { Step }

test "every street can be walked to its end, and every lettuce can be reached" (seed: Int) {
  var rng = random.new(seed)
  street = lay(edit rng)
  var reached = Set.of([Spot { x: 3, y: 0 }]), to_visit = reached.keys()
  while to_visit.pop() is some(spot) {
    for step in Step.all {
      next = spot.after(step)
      if 0 <= next.y <= 40 and street.ground(next).is_open and reached.add(next) {
        to_visit.push(next)
      }
    }
  }

  expect reached.any(spot => spot.y == 40)
  expect reached.count(spot => street.ground(spot) is :lettuce) == 5
  expect street.props.all((spot, _) => 2 <= spot.y < 40)
}

test "the crowd lines both sides" {
  street = Street(Map())
  expect [-1, 0, 6, 7].map(x => street.ground(Spot { x, y: 5 }).name)
    == ["crowd", "cobbles", "cobbles", "crowd"]
}
