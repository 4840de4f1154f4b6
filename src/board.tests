import ./drawing { Drawing, Pipe, Valve }
import ./refusals
import ./samples { ring }

// A board on the ring, whose jobs are named for their pipes.
type Site { network: Network, board: Board = Board {} }

fn site_with_limit(limit: Int) -> Site { Site { network: Network.of(ring(limit)) } }

fn Site.grant(edit self, pipe: Str) { @board.grant(@network, pipe, @network.pipe_parts[pipe]) }

fn valves(names: Str) -> Set<Text> { Set.of(names.words().map(name => Text(name))) }

test "a job gets the valves around its pipe, and nobody else gets that pipe" {
  var site = site_with_limit(60)
  site.grant("north")
  expect site.board.jobs["north"].boundary == valves("north-A north-B")
  expect site.board.grant(site.network, "again", 1) fails Refusal.section_taken
}

test "a claim is judged together with the jobs that are active" {
  var site = site_with_limit(999)
  expect site.grant("east") fails Obstacle.harm(:protected_building(["hospital"]))
  site.grant("west")
  expect site.grant("south") fails Obstacle.harm(:protected_building(["hospital"]))

  site = site_with_limit(29)
  site.grant("west")
  expect site.grant("north") fails Obstacle.harm(:too_many_households(30))
}

test "the first available pipe is the first that's free and harmless" {
  var site = site_with_limit(60)
  (west, east, south, lane) = (0, 2, 3, 4)
  expect site.board.first_available(site.network, [east, west, south]) == west
  site.grant("west")
  expect site.board.first_available(site.network, [east, west, south]) is none
  expect site.board.first_available(site.network, [east, west, south, lane]) == lane
}

test "under active jobs, only harmless changes to the buildings and the limit are allowed" {
  var site = site_with_limit(60)
  site.grant("north")
  site.board.check_move(site.network, Network.of(ring(20)))
  expect site.board.check_move(site.network, Network.of(ring(19))) fails Obstacle.harm(
    :too_many_households(20)
  )

  var drawing = ring()
  drawing.buildings[1].protected = true
  expect site.board.check_move(site.network, Network.of(drawing)) fails Obstacle.harm(
    :protected_building(["north flats"])
  )

  drawing = ring()
  _ = drawing.valves.pop()
  expect site.board.check_move(site.network, Network.of(drawing)) fails Refusal.jobs_active
}

// A source pipe leads to a hub, from which every other pipe is a dead end behind its own valve.
fn hub_with_spokes(count: Int) -> Network {
  var drawing = Drawing { ..Drawing.blank(), sources: ["W"] }
  drawing.pipes.push(Pipe { id: "feed", from: "W", to: "hub" })
  drawing.valves.push(Valve { id: "feed", pipe: "feed", at: "W" })
  for i in 0..count {
    drawing.pipes.push(Pipe { id: "P{i}", from: "hub", to: "J{i}" })
    drawing.valves.push(Valve { id: "V{i}", pipe: "P{i}", at: "hub" })
  }

  Network.of(drawing)
}

test "a boundary may have 100 valves, and 100 jobs may be active" {
  expect Board().plan_new_job(hub_with_spokes(99), 0).size == 100
  expect Board().plan_new_job(hub_with_spokes(100), 0) fails Obstacle.too_many_valves
  expect refusals.explain(:too_many_valves).error == "too_many_valves"

  var site = Site { network: hub_with_spokes(101) }
  for i in 0..100 { site.grant("P{i}") }
  expect site.grant("P100") fails Refusal.too_many_jobs
}

test "200 bypasses may be listed, at any stage" {
  var board = Board()
  for i in 0..200 { board.order_bypass("{i}", "B{i}", "feed") }
  board.release_bypass(Network {}, "0")
  expect board.order_bypass("200", "B1", "feed") fails Refusal.has_bypass
  expect board.order_bypass("200", "B200", "feed") fails Refusal.too_many_bypasses
  board.remove_bypass("0")
  board.order_bypass("200", "B200", "feed")
}

test "a wider plan may have no more valves than a new claim" {
  spokes = each(100, 101)
  var site = Site { network: hub_with_spokes(spokes) }
  site.grant("P0")
  expect site.board.report_stuck(site.network, "P0", "V0")
    == if spokes == 100 { Fallback.widened } else { :postponed(:too_many_valves) }
}
