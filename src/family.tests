import ./sequence { Event }

fn train(
  period: Duration = 20ms,
  preparation: F64 = 180.0,
  start: Duration = 5ms,
  count: Int = 4,
  echo: Duration = 3ms,
) -> Sequence {
  body = [Event.pulse(0s, 1ms, 30.0), Event.readout(echo, 1ms)]
  Sequence([
    Event.pulse(0s, 1ms, preparation),
    Event.readout(1ms, 1ms),
    Event.repeat(start, count, period, body),
    Event.readout(1s, 1ms),
  ])
}

test "a family takes other periods, and keeps the shortest" {
  readout = each(1, 4)
  var family = Family(7, train(), readout)
  expect family.try_add(8, train(10ms), readout)
  expect family.try_add(9, train(30ms), readout)
  expect family.members.map(member => member.period) == [20ms, 10ms, 30ms]
  expect family.sequence == train(10ms) and family.period == 10ms
}

test "a family's length is its longest member's, wherever that comes" {
  periods = each([30ms, 10ms, 20ms], [10ms, 30ms, 20ms], [20ms, 10ms, 30ms])
  trains = periods.map(period => Sequence(train(period).events[..3]))
  var family = Family(0, trains[0], 1)
  expect family.try_add(1, trains[1], 1) and family.try_add(2, trains[2], 1)
  expect family.length == 125ms
}

test "a family refuses a sequence that differs in anything but its period" {
  var family = Family(0, train(), 3)
  other = each(train(preparation: 90.0), train(start: 6ms), train(count: 2), train(echo: 4ms))
  expect not family.try_add(1, other, 3)
  expect not family.try_add(1, train(), 2)
  expect family.members.size == 1
}

test "a readout outside the repeat has a family of one" {
  readout = each(0, 5)
  var family = Family(0, train(), readout)
  expect not family.try_add(1, train(10ms), readout)
}
