import ./drawing { Drawing, Pipe, Valve }
import ./refusals
import ./samples { ring_and_lane, valve_set }

// A board on the ring, whose jobs are named for their pipes.
type Site { network: Network, board: Board = Board {} }

fn site_with_limit(limit: Int) -> Site { Site { network: Network.of(ring_and_lane(limit)) } }

fn Site.grant(edit self, pipe: Str) { @board.grant(@network, pipe, @network.pipe_parts[pipe]) }

test "a job gets the valves around its pipe, and nobody else gets that pipe" {
  var site = site_with_limit(60)
  site.grant("north")
  expect site.board.jobs["north"].boundary == valve_set("north-A north-B")
  expect site.board.grant(site.network, "again", 1) fails Refusal.section_taken
}

test "a claim is judged together with the jobs that are active" {
  var site = site_with_limit(999)
  expect site.grant("east") fails Obstacle.harm(:protected_building(["hospital"]))
  site.grant("west")
  expect site.grant("south") fails Obstacle.harm(:protected_building(["hospital"]))

  site = site_with_limit(29)
  site.grant("west")
  expect site.grant("north") fails Obstacle.harm(:too_many_households(30))
}

test "the first available pipe is the first that's free and harmless" {
  var site = site_with_limit(60)
  (west, east, south, lane) = (0, 2, 3, 4)
  expect site.board.first_available(site.network, [east, west, south]) == west
  site.grant("west")
  expect site.board.first_available(site.network, [east, west, south]) is none
  expect site.board.first_available(site.network, [east, west, south, lane]) == lane
}

test "under active jobs, only harmless changes to the buildings and the limit are allowed" {
  var site = site_with_limit(60)
  site.grant("north")
  site.board.check_new_network(site.network, Network.of(ring_and_lane(20)))
  expect site.board.check_new_network(
    site.network,
    Network.of(ring_and_lane(19)),
  ) fails Obstacle.harm(:too_many_households(20))

  var drawing = ring_and_lane()
  drawing.buildings[1].protected = true
  expect site.board.check_new_network(site.network, Network.of(drawing)) fails Obstacle.harm(
    :protected_building(["north flats"])
  )

  drawing = ring_and_lane()
  _ = drawing.valves.pop()
  expect site.board.check_new_network(site.network, Network.of(drawing)) fails Refusal.jobs_active
}

test "a cancelled job leaves nothing behind" {
  var site = site_with_limit(60)
  site.grant("north")
  site.board.cancel("north")
  expect site.board == Board()
  expect site.board.cancel("north") fails Refusal.cannot_cancel
}

test "a job that was saved before jobs could be cancelled can only be postponed" {
  var site = site_with_limit(60)
  boundary = valve_set("north-A north-B")
  site.board.jobs["north"] = Job { pipe: 1, held: boundary, boundary }
  expect site.board.cancel("north") fails Refusal.cannot_cancel
  site.board.postpone(site.network, "north")
}

// The ring's only valve at B is the lane's, and it has none at A. So west, north and east have the
// same boundary, and nothing is protected.
fn site_with_one_zone() -> Site {
  var drawing = ring_and_lane()
  drawing.valves.retain(valve => valve.at != "A" and (valve.at != "B" or valve.pipe == "lane"))
  drawing.buildings[2].protected = false
  Site { network: Network.of(drawing) }
}

test "the last job to hold a valve that was passed on isn't cancelled, until it has been opened" {
  var site = site_with_one_zone()
  site.grant("west")
  site.grant("north")
  if each(false, true) { site.board.confirm_shut("west", "west-W") }
  site.board.postpone(site.network, "west")
  expect site.board.cancel("north") fails Refusal.cannot_cancel

  // A later job takes the valves over, though it was never there when they were passed on.
  site.grant("east")
  site.board.cancel("north")
  expect site.board.cancel("east") fails Refusal.cannot_cancel

  site.board.postpone(site.network, "east")
  for valve in ["west-W", "lane-B", "east-C"] { site.board.confirm_open("east", valve) }
  site.grant("north")
  site.board.cancel("north")
  expect site.board == Board()
}

test "jobs that share their valves can all be cancelled" {
  var site = site_with_one_zone()
  for pipe in ["west", "north", "east"] { site.grant(pipe) }
  for pipe in ["north", "west", "east"] { site.board.cancel(pipe) }
  expect site.board == Board()
}

// A source pipe leads to a hub, from which every other pipe is a dead end behind its own valve.
fn hub_with_spokes(count: Int) -> Network {
  var drawing = Drawing { ..Drawing.blank(), sources: ["W"] }
  drawing.pipes.push(Pipe { id: "feed", from: "W", to: "hub" })
  drawing.valves.push(Valve { id: "feed", pipe: "feed", at: "W" })
  for i in 0..count {
    drawing.pipes.push(Pipe { id: "P{i}", from: "hub", to: "J{i}" })
    drawing.valves.push(Valve { id: "V{i}", pipe: "P{i}", at: "hub" })
  }

  Network.of(drawing)
}

test "a boundary may have 100 valves, and 100 jobs may be active" {
  expect Board().plan_new_job(hub_with_spokes(99), 0).size == 100
  expect Board().plan_new_job(hub_with_spokes(100), 0) fails Obstacle.too_many_valves
  expect refusals.explain(:too_many_valves).error == "too_many_valves"

  var site = Site { network: hub_with_spokes(101) }
  for i in 0..100 { site.grant("P{i}") }
  expect site.grant("P100") fails Refusal.too_many_jobs
}

test "200 bypasses may be listed, at any stage" {
  var board = Board()
  for i in 0..200 { board.order_bypass("{i}", "B{i}", "feed") }
  board.release_bypass(Network {}, "0")
  expect board.order_bypass("200", "B1", "feed") fails Refusal.has_bypass
  expect board.order_bypass("200", "B200", "feed") fails Refusal.too_many_bypasses
  board.remove_bypass("0")
  board.order_bypass("200", "B200", "feed")
}

test "a wider plan may have no more valves than a new claim" {
  spokes = each(100, 101)
  var site = Site { network: hub_with_spokes(spokes) }
  site.grant("P0")
  expect site.board.report_stuck(site.network, "P0", "V0")
    == if spokes == 100 { Fallback.widened } else { :postponed(:too_many_valves) }
}
