import ./samples { ring_and_lane, valve_set }

fn harm_on_ring(limit: Int, shut: Str) -> Harm? {
  harm(Network.of(ring_and_lane(limit)), Map(), valve_set(shut))
}

test "the limit may be reached but not passed" {
  expect harm_on_ring(20, "north-A north-B") is none
  expect harm_on_ring(19, "north-A north-B") == :too_many_households(20)
  expect harm_on_ring(0, "north-A") is none
}

test "closures that are harmless apart can cut off the hospital together" {
  expect harm_on_ring(999, "west-W west-A") is none
  expect harm_on_ring(999, "south-W south-C") is none
  expect harm_on_ring(999, "west-W west-A south-W south-C") == :protected_building(["hospital"])
}

fn lost(own: Str, others: Str) -> List<Text> {
  losses(Network.of(ring_and_lane()), Map(), valve_set(own), valve_set(others))
    .map(tap => tap.building)
}

test "a job's losses include what it only cuts off together with the others" {
  expect lost("west-W west-A", "") == ["west flats"]
  expect lost("west-W west-A", "lane-B") == ["west flats"]
  expect lost("west-W west-A", "west-W west-A") == ["west flats"]
  expect lost("west-W west-A", "east-B") == ["west flats", "north flats", "lane houses"]
}
