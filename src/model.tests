// A slow, plain model of a town, written from the spec. It works on the drawing, and calls none of
// the code that it checks. Crews turn real valves as the board tells them to, and after every step
// the model looks at where the water is.
import random { Rng }
import ./board { Board }
import ./drawing { Building, Drawing, Pipe, Valve }
import ./network { Network }
import ./supply

// A tree of pipes with a few loops added. Pipes are called P0, P1… and junctions J0, J1…
fn random_town(edit rng: Rng) -> Drawing {
  junction_count = 3 + rng.below(5)
  var town = Drawing { ..Drawing.blank(), sources: ["J0"], household_limit: rng.below(60) }
  if rng.below(2) == 0 { town.sources.push("J{junction_count - 1}") }
  for i in 0..junction_count + rng.below(4) {
    to = 1 + i % (junction_count - 1)
    pipe = Pipe { id: "P{i}", from: "J{rng.below(to)}", to: "J{to}" }
    for at in [pipe.from, pipe.to] {
      if rng.below(5) > 0 {
        town.valves.push(Valve { id: "{pipe.id}-{at}", pipe: pipe.id, at })
      }
    }

    (households, protected) = (rng.below(9), rng.below(8) == 0)
    town.buildings.push(Building { id: "B{i}", pipe: pipe.id, households, protected })
    town.pipes.push(pipe)
  }

  town
}

// The pipes and junctions that are joined to the starts.
fn spread(town: Drawing, starts: [Text], shut: Set<Text>) -> Set<Text> {
  var joined = Set.of(starts), earlier_size = -1
  while joined.size != earlier_size {
    earlier_size = joined.size
    for pipe in town.pipes {
      for end in [pipe.from, pipe.to] {
        is_blocked = town.valves.any(it => it.pipe == pipe.id and it.at == end and shut.has(it.id))
        if not is_blocked and (joined.has(pipe.id) or joined.has(end)) {
          joined.add(pipe.id)
          joined.add(end)
        }
      }
    }
  }

  joined
}

fn wet(town: Drawing, shut: Set<Text>) -> Set<Text> {
  spread(town, town.sources.map(source => Text(source)), shut)
}

fn dry_buildings(town: Drawing, shut: Set<Text>) -> List<Building> {
  supplied = wet(town, shut)
  town.buildings.filter(building => not supplied.has(building.pipe))
}

fn is_acceptable(town: Drawing, shut: Set<Text>) -> Bool {
  dry = dry_buildings(town, shut)
  not dry.any(it => it.protected) and dry.sum(it => Int(it.households)) <= town.household_limit
}

type Town {
  drawing: Drawing,
  network: Network,
  board: Board = Board(),
  really_shut: Set<Text> = Set(),
  stuck: Set<Text> = Set(),
}

// The boundary that a crew should get for this pipe, or none if it should be refused.
fn Town.right_plan(self, pipe: Str) -> Set<Text>? {
  working = @drawing.valves.filter(valve => not @stuck.has(valve.id))
  zone = spread(@drawing, [Text(pipe)], Set.of(working.map(valve => Text(valve.id))))
  if @drawing.sources.any(source => zone.has(source)) { return none }
  boundary =
    Set.of(working.filter(it => zone.has(it.pipe) != zone.has(it.at)).map(it => Text(it.id)))

  var all = copy boundary
  for _, job in @board.jobs {
    if job.stage is :reopening and job.held.has_any(boundary) { return none }
    all.add_all(job.held)
  }

  if is_acceptable(@drawing, all) { boundary } else { none }
}

fn Town.ask_for(edit self, id: Str, pipe: Size) {
  is_taken = @board.jobs.any((_, job) => job.pipe == pipe)
  expected = if is_taken { none } else { @right_plan("P{pipe}") }
  expect (@board.first_available(@network, [pipe]) is none) == (expected is none)
  @board.grant(@network, id, pipe) catch _ {}
  expect @board.jobs.get(id)?.boundary == expected
}

fn Town.find_stuck(edit self, id: Str, valve: Str) {
  job = copy @board.jobs[id]
  @stuck.add(valve)
  expected = @right_plan("P{job.pipe}")
  match @board.report_stuck(@network, id, valve) {
    :widened => expect expected == @board.jobs[id].boundary
    :postponed(_) => expect expected is none and not job.was_cleared
    :halted(_) => expect expected is none and job.was_cleared
  }
}

// The job's crew does something that the board's instructions allow.
fn Town.work_on(edit self, id: Str, edit rng: Rng) {
  job = copy @board.jobs[id]
  if job.stage is :reopening {
    valve = job.held.key_at(rng.below(job.held.size))
    @really_shut.swap_remove(valve)
    if rng.below(3) > 0 { @board.confirm_open(id, valve) }
    return
  }

  valve = job.boundary.key_at(rng.below(job.boundary.size))
  match rng.below(24) {
    0 => @find_stuck(id, valve)
    1 => if job.was_cleared { @board.finish(id) } else { @board.postpone(id) }
    2 => @really_shut.add(valve)  // The crew hasn't said so yet.
    3..=9 => if job.boundary.all(it => job.confirmed.has(it)) {
      @board.clear_to_dig(id)
    } else {
      expect @board.clear_to_dig(id) fails :valves_unconfirmed
    }
    else => if not @stuck.has(valve) {
      @really_shut.add(valve)
      @board.confirm_shut(id, valve)
    }
  }
}

// A repair leaves the valve open, which is the worst case for a crew that needs it shut.
fn Town.repair(edit self, edit rng: Rng) {
  if @stuck.is_empty() { return }
  valve = Text(@stuck.key_at(rng.below(@stuck.size)))
  @stuck.swap_remove(valve)
  @really_shut.swap_remove(valve)
  @board.mark_repaired(valve)
}

fn Town.expect_no_harm(self) {
  // A stuck valve may stop the supply, and yet let enough through to flood a trench.
  expect is_acceptable(@drawing, @really_shut)
  flooded = wet(@drawing, @really_shut.difference(@stuck))
  expect @board.jobs.all((_, job) => job.stage is not :digging or not flooded.has("P{job.pipe}"))

  held = @board.held()
  expect held.has_all(@really_shut)
  expect supply.dry_taps(@network, held).map(tap => tap.building)
    == dry_buildings(@drawing, held).map(building => Text(building.id))
}

// Plays out a day, and returns how many crews were digging at the busiest moment.
fn play(seed: u64) -> Int {
  var rng = random.new(seed), most_digging = 0
  drawing = random_town(edit rng)
  var town = Town { drawing, network: Network.of(drawing) }
  for step in 0..200 {
    choice = rng.below(20)
    if choice == 0 {
      town.repair(edit rng)
    } else if choice < 4 or town.board.jobs.is_empty() {
      town.ask_for("job {step}", rng.below(drawing.pipes.size))
    } else {
      town.work_on(town.board.jobs.keys()[rng.below(town.board.jobs.size)], edit rng)
    }

    town.expect_no_harm()
    most_digging = max(most_digging, town.board.jobs.count((_, job) => job.stage is :digging))
  }

  most_digging
}

test "in any town, plans are the model's, and crews that follow them harm nobody" (seed: u64) {
  set_time_limit(120s)
  _ = play(seed)
}

test "the model's days do reach several crews digging at once" {
  set_time_limit(120s)
  expect List.filled_by(40, seed => play(u64(seed))).count(digging => digging >= 2) >= 5
}
