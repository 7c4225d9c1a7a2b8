test "weights are scaled to add up to 1" {
  field = Field([Spot { weight: 3.0 }, Spot {}])
  expect field.spots.map(spot => spot.weight) == [0.75, 0.25]
}

test "a spread fills its band evenly" {
  expect Field.spread(40.0, 4).spots.map(spot => spot.offset_hz) == [-15.0, -5.0, 5.0, 15.0]
  expect Field.spread(40.0, 1, pulse_scale: 0.9).spots == [Spot { pulse_scale: 0.9 }]
}

test "a bad spot is named" {
  expect Field([]) fails :no_spots
  expect Field.spread(10.0, -1) fails :no_spots
  expect Field([Spot {}, Spot { offset_hz: F64.nan() }]) fails :bad_offset(1)
  expect Field([Spot { pulse_scale: F64.infinity() }]) fails :bad_pulse_scale(0)
  expect Field([Spot { weight: each(0.0, -1.0, F64.nan()) }]) fails :bad_weight(0)
}

test "spots can be a list, a slice or an array, and the caller's are left alone" {
  array = [Spot { weight: 3.0 }, Spot {}]
  list = array.list()
  expect Field(array).spots == Field(list).spots and Field(list[..1]).spots == [Spot {}]
  expect array[0].weight == 3.0 and list[0].weight == 3.0
}
