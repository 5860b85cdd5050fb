fn sampling_with(bottles: Bottles) -> Sampling {
  settings = Settings {
    name: "Station 1",
    bottom_dm: 1000,
    margin_dm: 100,
    spacing_dm: 10,
    bottles,
  }

  Sampling { cast: Cast { settings } }
}

fn asking(depth_dm: Decimeters) -> Request {
  Request { author_id: "ann", lab: "Nutrients", depth_dm, tolerance_dm: 0 }
}

fn Sampling.marks(self) -> List<Bool> { @requests.values().map(request => request.is_covered) }

test "a request loses its mark when its bottle can do more elsewhere" {
  var sampling = sampling_with(1)
  sampling.add_request(asking(200))
  sampling.replan()
  expect sampling.marks() == [true]

  for _ in 0..2 { sampling.add_request(asking(500)) }
  sampling.replan()
  expect sampling.marks() == [false, true, true]
}

test "a full cast refuses a request, and keeps the rest" {
  var sampling = sampling_with(24)
  for _ in 0..500 { sampling.add_request(asking(200)) }
  expect sampling.add_request(asking(200)) fails error.Error { status: 409, .. }
  expect sampling.requests.size == 500
}
