// The board against the plain answers in plain.tests. Crews turn real valves as the board tells
// them to, and after every step the model looks at where the water is.
import random { Rng }
import ./board { Board, Job, Obstacle, Refusal }
import ./drawing { Drawing }
import ./network { Network }
import ./plain { dry_buildings, Hose, is_acceptable, random_town, Reason, Valves, wet }
import ./refusals { Explanation }
import ./supply

// How far a day got into the cases that are hard to reach.
data Tally {
  most_digging: Int = 0,
  others_widened: Int = 0,
  others_halted: Int = 0,
  given_room: Int = 0,
  freed_by_a_bypass: Int = 0,
  kept_for_a_shut_valve: Int = 0,
  harmed_by_a_burst: Int = 0,
}

type Town {
  drawing: Drawing,
  network: Network,
  board: Board = Board(),
  really_shut: Set<Text> = Set(),
  said_shut: Set<Text> = Set(),  // Confirmed by some crew, and neither stuck nor released since.
  stuck: Set<Text> = Set(),
  hoses: List<Hose> = [],
  left_dry: Set<Text> = Set(),  // The buildings in an outage that a burst hose made unacceptable.
  in_depot: Set<Text> = Set(),  // The jobs whose crews haven't set out.
  has_reported: Set<Text> = Set(),  // The jobs that have reported a valve shut or stuck.
  has_turned: Set<Text> = Set(),  // The jobs whose crews have shut a valve and not said so.

  // For each valve, the jobs that have held it since it was last opened, and weren't cancelled.
  holders: Map<Text, Set<Text>> = Map(),
  tally: Tally = Tally {},
}

fn Town.valves(self) -> Valves {
  var valves = Valves { held: Set(), released: Set(), stuck: @stuck }
  for _, job in @board.jobs {
    valves.held.add_all(job.held)
    if job.stage is :reopening { valves.released.add_all(job.held) }
  }

  valves
}

fn reason_for(obstacle: Obstacle) -> Reason {
  Explanation { error, valve, building, buildings, households, .. } = refusals.explain(obstacle)
  Reason { error, valve, building, buildings, households }
}

fn Town.ask_for(edit self, id: Str, pipe: Size) {
  is_taken = @board.jobs.any((_, job) => job.pipe == pipe)
  verdict = plain.judge(@drawing, @hoses, @valves(), "P{pipe}")
  expected = if is_taken or not verdict.reasons.is_empty() { none } else { some(verdict.boundary) }
  expect (@board.first_available(@network, [pipe]) is none) == (expected is none)
  @board.grant(@network, id, pipe) catch e {
    match e {
      Obstacle(obstacle) => expect not is_taken and verdict.reasons.has(reason_for(obstacle))
      Refusal(refusal) => expect if is_taken {
        refusal == :section_taken
      } else {
        verdict.reasons == [Reason { error: refusal.name }]
      }
    }
  }

  expect @board.jobs.get(id)?.boundary == expected
}

fn Town.find_stuck(edit self, id: Str, valve: Str) {
  jobs = copy @board.jobs
  job = jobs[id]
  @has_reported.add(id)
  @stuck.add(valve)
  @said_shut.swap_remove(valve)
  valves = @valves()
  verdict = plain.judge(@drawing, @hoses, valves, "P{job.pipe}")
  fallback = @board.report_stuck(@network, id, valve)
  match fallback {
    :widened => expect verdict.reasons.is_empty() and verdict.boundary == @board.jobs[id].boundary
    :postponed(why) => expect verdict.reasons.has(reason_for(why)) and not job.was_cleared
    :halted(why) => expect verdict.reasons.has(reason_for(why)) and job.was_cleared
    :recorded => panic("the job was at work")
  }

  // The others may be planned in any order, so each is judged beside all the plans that were made.
  // The valves that a postponement has just released don't stand in their way.
  with_new_plans = Valves { ..valves, held: @valves().held }
  var others = Map<Text, Job>(), freed = job.held
  for other_id, other in jobs {
    if other_id == id { continue }
    others[other_id] = @after_report(other, valve, with_new_plans)
    freed = freed.difference(others[other_id].held)
  }

  for other_id, edit other in others {
    if fallback is :postponed(_) and other.was_cleared and other.stage is not :reopening {
      other.held.add_all(plain.kept_for(@drawing, "P{other.pipe}", @said_shut, freed))
    }

    expect @board.jobs[other_id] == other
    if jobs[other_id].boundary.has(valve) {
      if @board.jobs[other_id].boundary.has(valve) {
        @tally.others_halted += 1
      } else {
        @tally.others_widened += 1
      }
    }
  }
}

// The crew finds that a valve which it has yet to open is bad too.
fn Town.find_stuck_while_opening(edit self, id: Str, valve: Str) {
  jobs = copy @board.jobs
  @stuck.add(valve)
  expect @board.report_stuck(@network, id, valve) == :recorded
  expect @board.stuck == @stuck and @board.jobs == jobs
}

// What should become of a job when another's crew reports the valve stuck.
fn Town.after_report(self, take job: Job, valve: Str, valves: Valves) -> Job {
  job.confirmed.swap_remove(valve)
  if not job.boundary.has(valve) { return job }
  verdict = plain.judge(@drawing, @hoses, valves, "P{job.pipe}")
  if not verdict.reasons.is_empty() { return Job { ..job, stage: :closing } }
  Job { ..job, stage: :closing, boundary: verdict.boundary, held: job.held.union(verdict.boundary) }
}

// Each halted job in turn gets its wider plan if that's allowed, beside those that were just given.
fn Town.give_room(edit self) {
  var jobs = copy @board.jobs, valves = @valves()
  for may_be_cut in [true, false] {
    for id in jobs.keys().sorted() {
      edit job = jobs[id]
      if job.was_cleared != may_be_cut or not job.boundary.any(it => @stuck.has(it)) { continue }
      verdict = plain.judge(@drawing, @hoses, valves, "P{job.pipe}")
      if verdict.reasons.is_empty() {
        job.boundary = verdict.boundary
        job.held.add_all(verdict.boundary)
        valves.held.add_all(verdict.boundary)
        @tally.given_room += 1
      }
    }
  }

  @board.widen_halted(@network)
  expect @board.jobs == jobs
}

// Has the crew shut a released valve again, and returns true, if a cut pipe calls it back.
fn Town.shuts_again(edit self, id: Str, valve: Str) -> Bool {
  released = @valves().released
  shut = @said_shut.union(released).difference(@stuck)
  var jobs = copy @board.jobs
  for _, edit job in jobs {
    if job.was_cleared
        and job.stage is not :reopening
        and plain.kept_for(@drawing, "P{job.pipe}", shut, released).has(valve) {
      job.held.add(valve)
    }
  }

  if jobs == @board.jobs {
    expect @board.confirm_called_back(@network, id, valve) fails :job_over
    return false
  }

  jobs[id].held.swap_remove(valve)
  jobs.retain((_, job) => not job.held.is_empty())
  @really_shut.add(valve)
  @said_shut.add(valve)
  @board.confirm_called_back(@network, id, valve)
  expect @board.jobs == jobs
  true
}

fn Town.note_holders(edit self) {
  for id, job in @board.jobs {
    for valve in job.held { @holders.get_or_insert(valve, Set()).add(id) }
  }
}

// A valve that only this job holds is let go only if every other that held it was cancelled too.
fn Town.cancel(edit self, id: Str) {
  board = copy @board
  if board.jobs[id].stage is :reopening or @has_reported.has(id) {
    expect @board.cancel(id) fails :cannot_cancel
    return
  }

  if @has_turned.has(id) { return }  // A crew's word is true.
  freed = board.jobs[id].held.difference(board.held_by((other_id, _) => other_id != id))
  if freed.any(valve => @holders[valve].size > 1) {
    expect @board.cancel(id) fails :cannot_cancel
    if freed.has_any(@really_shut) { @tally.kept_for_a_shut_valve += 1 }
    return
  }

  @board.cancel(id)
  expect @board.jobs.size == board.jobs.size - 1 and not @board.jobs.has(id)
  expect @board.jobs.all((other_id, job) => job == board.jobs[other_id])
  for _, edit holders in @holders { holders.swap_remove(id) }
}

// The job's crew does something that the board's instructions allow.
fn Town.work_on(edit self, id: Str, edit rng: Rng) {
  if @in_depot.has(id) {
    if rng.below(8) > 0 { return }
    @in_depot.swap_remove(id)
    return @cancel(id)
  }

  if rng.below(24) == 0 { return @cancel(id) }
  job = copy @board.jobs[id]
  if job.stage is :reopening {
    valve = job.held.key_at(rng.below(job.held.size))
    if rng.below(12) == 0 { return @find_stuck_while_opening(id, valve) }
    if @shuts_again(id, valve) { return }
    @really_shut.swap_remove(valve)
    if rng.below(3) > 0 {
      @board.confirm_open(id, valve)
      @holders.swap_remove(valve)
    }

    return
  }

  valve = job.boundary.key_at(rng.below(job.boundary.size))
  match rng.below(24) {
    0 => @find_stuck(id, valve)
    1 => if job.was_cleared { @board.finish(@network, id) } else { @board.postpone(@network, id) }
    2 => {
      @really_shut.add(valve)
      @has_turned.add(id)
    }
    3..=9 => if job.boundary.all(it => job.confirmed.has(it)) {
      @board.clear_to_dig(id)
    } else {
      expect @board.clear_to_dig(id) fails :valves_unconfirmed
    }
    else => if not @stuck.has(valve) {
      @really_shut.add(valve)
      @said_shut.add(valve)
      @has_reported.add(id)
      @board.confirm_shut(id, valve)
    }
  }
}

// A repair leaves the valve open, which is the worst case for a crew that needs it shut.
fn Town.repair(edit self, edit rng: Rng) {
  if @stuck.is_empty() { return }
  valve = Text(@stuck.key_at(rng.below(@stuck.size)))
  @stuck.swap_remove(valve)
  @really_shut.swap_remove(valve)
  @board.mark_repaired(valve)
}

// Takes the bypass away if it's there and isn't needed. Otherwise lays it, if its feed has water.
fn Town.lay_or_lift(edit self, hose: Hose) {
  (id, held) = ("{hose.building} from {hose.feed}", @valves().held)
  if @hoses.has(hose) {
    others = @hoses.filter(it => it != hose)
    reasons = plain.harms(@drawing, others, held)
    @board.release_bypass(@network, id) catch Obstacle(obstacle) {
      expect reasons.has(reason_for(obstacle))
      return
    }

    expect reasons.is_empty()
    @hoses = others
    return @board.remove_bypass(id)
  }

  if not @board.bypasses.has(id) { @board.order_bypass(id, hose.building, hose.feed) }
  if not wet(@drawing, held).has(hose.feed) {
    expect @board.connect_bypass(@network, id) fails :feed_dry
    return
  }

  @board.connect_bypass(@network, id)
  @hoses.push(hose)
  earlier = @tally.given_room
  @give_room()
  @tally.freed_by_a_bypass += @tally.given_room - earlier
}

fn Town.burst(edit self, hose: Hose) {
  @board.fail_bypass("{hose.building} from {hose.feed}")
  @hoses.retain(it => it != hose)
  @left_dry = Set.of(dry_buildings(@drawing, @hoses, @valves().held).map(it => Text(it.id)))
}

fn Town.any_hose(self, edit rng: Rng) -> Hose {
  if not @hoses.is_empty() and rng.below(3) < @hoses.size { return @hoses[rng.below(@hoses.size)] }
  count = @drawing.pipes.size
  own = rng.below(count)
  Hose { building: "B{own}", feed: "P{(own + 1 + rng.below(count - 1)) % count}" }
}

fn Town.expect_no_harm(self) {
  // A stuck valve may stop the supply, and yet let enough through to flood a trench.
  expect is_acceptable(@drawing, @hoses, @really_shut)
    or dry_buildings(@drawing, @hoses, @really_shut).all(it => @left_dry.has(it.id))
  flooded = wet(@drawing, @really_shut.difference(@stuck))
  expect @board.jobs.all((_, job) => job.stage is not :digging or not flooded.has("P{job.pipe}"))

  held = @board.held()
  expect held.has_all(@really_shut)
  expect supply.dry_taps(@network, @board.bypasses, held).map(tap => tap.building)
    == dry_buildings(@drawing, @hoses, held).map(building => Text(building.id))
}

// Whether or not a crew is still cleared, no valve that's just been released lets water reach its
// cut pipe.
fn Town.expect_no_flood(edit self) {
  before = @said_shut
  @said_shut = before.difference(@valves().released)
  if @said_shut == before { return }
  flooded = wet(@drawing, @said_shut).difference(wet(@drawing, before))
  for _, job in @board.jobs {
    if job.was_cleared and job.stage is not :reopening { expect not flooded.has("P{job.pipe}") }
  }
}

fn Town.expect_right_losses(self, id: Str) {
  own = copy (@board.jobs.get(id) else return).held
  var others = Set<Text>()
  for other_id, other in @board.jobs {
    if other_id != id { others.add_all(other.held) }
  }

  expect supply.losses(@network, @board.bypasses, own, others).map(tap => tap.building)
    == plain.losses(@drawing, @hoses, own, others).map(building => Text(building.id))
}

// Plays out a day.
fn play(seed: u64) -> Tally {
  var rng = random.new(seed)
  drawing = random_town(edit rng)
  var town = Town { drawing, network: Network.of(drawing) }
  for step in 0..230 {
    choice = rng.below(23)
    if choice == 0 {
      town.repair(edit rng)
    } else if choice >= 20 {
      hose = town.any_hose(edit rng)
      if town.hoses.has(hose) and rng.below(4) == 0 {
        town.burst(hose)
      } else {
        town.lay_or_lift(hose)
      }
    } else if choice < 4 or town.board.jobs.is_empty() {
      id = "job {step.zero_pad(3)}"
      town.ask_for(id, rng.below(drawing.pipes.size))
      if rng.below(4) == 0 { town.in_depot.add(id) }
    } else {
      id = town.board.jobs.keys()[rng.below(town.board.jobs.size)]
      town.work_on(id, edit rng)
      town.expect_right_losses(id)
    }

    town.give_room()
    town.note_holders()
    if not town.left_dry.is_empty() {
      if is_acceptable(drawing, town.hoses, town.valves().held) {
        town.left_dry = Set()
      } else {
        town.tally.harmed_by_a_burst += 1
      }
    }

    town.expect_no_harm()
    town.expect_no_flood()
    digging = town.board.jobs.count((_, job) => job.stage is :digging)
    town.tally.most_digging = max(town.tally.most_digging, digging)
  }

  town.tally
}

test "in any town, plans are the model's, and crews that follow them harm nobody" (seed: u64) {
  set_time_limit(120s)
  _ = play(seed)
}

// The seeds are fixed, so that this can't fail by bad luck. No rule lies behind the odds, the
// length of a day or these counts. If a change leaves one short, play more days.
test "the model's days do reach several crews digging at once, and other jobs being replanned" {
  set_time_limit(120s)
  days = List.filled_by(80, seed => play(u64(seed)))
  expect days.count(day => day.most_digging >= 2) >= 5
  expect days.count(day => day.others_widened > 0) >= 3
  expect days.count(day => day.others_halted > 0) >= 3
  expect days.count(day => day.given_room > 0) >= 3
  expect days.count(day => day.freed_by_a_bypass > 0) >= 1
  expect days.count(day => day.kept_for_a_shut_valve > 0) >= 3
  expect days.count(day => day.harmed_by_a_burst > 0) >= 1
}
