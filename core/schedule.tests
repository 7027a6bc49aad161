test "a place is due when the last of its gate's holes is filled, and only once" {
  var schedule = Schedule.new()
  other = schedule.add_hole(root_gate)
  schedule.fill(root_hole)
  expect schedule.take_due().is_empty()

  schedule.fill(other)
  expect schedule.take_due() == [root]
  expect schedule.take_due().is_empty()
}

test "a gate waits for the one that it comes after, and then opens with it" {
  var schedule = Schedule.new()
  outer = schedule.add_gate(root_gate)
  inner = schedule.add_gate(outer)
  slow = schedule.add_hole(outer)
  quick = schedule.add_hole(inner)
  schedule.fill(root_hole)
  schedule.fill(quick)
  expect schedule.is_open(root_gate) and not schedule.is_open(inner)

  schedule.fill(slow)
  expect schedule.is_open(outer) and schedule.is_open(inner)
}

test "a gate that's inserted holds back the one after it" {
  var schedule = Schedule.new()
  end = schedule.add_gate(root_gate)
  hole = schedule.add_hole(schedule.insert_gate(end))
  place = schedule.add_place(end)
  schedule.fill(root_hole)
  expect schedule.take_due() == [root]

  schedule.fill(hole)
  expect schedule.take_due() == [place]
}

test "a hole with an outer gate holds back both gates, which then open together" {
  var schedule = Schedule.new()
  outer = schedule.add_gate(root_gate)
  inner = schedule.add_gate(schedule.add_gate(outer))
  hole = schedule.add_hole(inner, outer)
  schedule.fill(root_hole)
  expect schedule.is_open(root_gate) and not schedule.is_open(outer)

  schedule.fill(hole)
  expect schedule.is_open(outer) and schedule.is_open(inner)
}
