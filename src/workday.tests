// A day's work through the real routes. Every reply has to be the rulebook's. Each crew turns real
// valves by the last reply that it read, which may be out of date, and now and then it reports on a
// valve that it was never given.
//
// No rule lies behind the odds or the lengths of the days. They only have to reach every case in a
// few days, which scenes/random_days.tests checks by the Tally.
import json { Json }
import random { Rng }
import server/scenarios { Reply, TestClient, kill, start }
import ./drawing { Drawing }
import ./plain { Hose, Reason }
import ./rulebook { Bar, Bypass, Entry, Outage, refused, Rulebook, Sheet, WholeOutage }

data Sheets is Json { jobs: List<Sheet> }
data Plan is Json { section: Text, boundary: List<Text>, loses_water: Outage }
data StuckReply is Json { result: Text, obstacle: Reason?, job: Sheet }
data Listed is Json { section: Text, job: Text? }
data Sections is Json { sections: List<Listed> }
data StuckValves is Json { valves: List<Text> }
data Bypasses is Json { bypasses: List<Bypass> }

pub type ValveStep = shut | open | stuck

// What came up in a day, so that a test can tell whether the days reach every case.
pub data Tally {
  errors: Set<Text> = Set(),   // The `error` of each refusal.
  stages: Set<Text> = Set(),   // The `stage` of each active job.
  results: Set<Text> = Set(),  // The `result` of each stuck report.
  others_widened: Int = 0,
  others_halted: Int = 0,
  given_room: Int = 0,
  cancelled: Int = 0,
  bars_to_cancelling: Set<Bar> = Set(),
  turns_on_bypass: Int = 0,
  releases_refused_for_harm: Int = 0,
  harmful_bursts: Int = 0,

  // The steps that were taken on a valve while one cut pipe called it back, or several did.
  called_back_by_one: Set<ValveStep> = Set(),
  called_back_by_several: Set<ValveStep> = Set(),
}

type Day {
  rng: Rng,
  planner: TestClient,
  crews: List<TestClient>,
  first_drawing: Drawing,
  book: Rulebook,
  last_read: List<Sheet> = [],  // For each of the book's jobs.
  really_shut: Set<Text> = Set(),
  has_turned: Set<Size> = Set(),  // The jobs whose crews have really shut a valve.
  left_dry: Set<Text> = Set(),    // The buildings in an outage that a burst hose made unacceptable.
  tally: Tally = Tally {},
}

fn Day.one_in(edit self, n: Size) -> Bool { @rng.below(n) == 0 }
fn Day.pick(edit self, names: [Text]) -> Text { names[@rng.below(names.size)] }

fn Day.any_valve(edit self) -> Text {
  @pick(@first_drawing.valves.map(valve => Text(valve.id)) + ["unknown"])
}

fn Day.pipes(self) -> List<Text> { @first_drawing.pipes.map(pipe => Text(pipe.id)) }
fn of_valve(valve: Str) -> Text { json.object().put("valve", valve).finish() }

// Expects the request to have been refused for one of the reasons, or accepted if there are none.
fn Day.is_accepted(edit self, reply: Reply, reasons: [Reason]) -> Bool {
  if reasons.is_empty() {
    expect reply.status() < 300
    return true
  }

  reason = json.decode<Reason>(reply.body)
  expect reasons.has(reason)
  expect reply.status() == match reason.error {
    "bad_bypass" => 400
    "not_found" => 404
    "not_your_job" => 403
    else => 409
  }

  @tally.errors.add(reason.error)
  false
}

fn Day.list_sections(edit self) {
  var sections = @pipes().filter(_ => not @one_in(8))
  @rng.shuffle(edit sections)
  expect @planner.put("/sections", json.object().put("sections", sections).finish()).status() == 204
  @book.sections = sections
}

// Changes one building and the limit, and may take a valve or a building out, or put them back.
fn Day.redraw(edit self) {
  var town = copy if @one_in(3) { @first_drawing } else { @book.town }
  if @one_in(3) and not town.valves.is_empty() { town.valves.remove(@rng.below(town.valves.size)) }
  if @one_in(6) and town.buildings.size > 1 {
    town.buildings.remove(@rng.below(town.buildings.size))
  }

  at = @rng.below(town.buildings.size)
  if @one_in(6) { town.buildings[at].pipe = @pick(@pipes()) }
  town.buildings[at].protected = @one_in(3)
  town.buildings[at].households = @rng.below(20)
  town.household_limit = @rng.below(80)
  _ = @is_accepted(@planner.put("/network", json.encode(town)), @book.redraw(town))
  expect json.decode<Drawing>(@planner.get("/network").body) == @book.town
}

// A repair leaves the valve open, which is the worst case for a crew that needs it shut.
fn Day.repair(edit self) {
  valve = if @book.stuck.is_empty() { @any_valve() } else { @pick(@book.stuck.keys()) }
  if @is_accepted(@planner.post("/repairs", of_valve(valve)), @book.repair(valve)) {
    @really_shut.swap_remove(valve)
  }
}

fn Day.preview(edit self, section: Str) {
  with_ordered = @one_in(2)
  var book = copy @book
  if with_ordered { book.connect_ordered_and_failed() }
  verdict = book.plan(section)
  reply = @crews[0].get("/plan?section={section}&with_ordered={with_ordered}")
  if not @is_accepted(reply, verdict.reasons) { return }
  expect json.decode<Plan>(reply.body) == Plan {
    section,
    boundary: verdict.boundary.keys().sorted(),
    loses_water: book.losses("", verdict.boundary),
  }
}

fn Day.ask_for_work(edit self, wanted: Text?) {
  crew = @crews[@rng.below(@crews.size)]
  reply = crew.post("/jobs", json.object().put("section", wanted).finish())
  section = wanted else @book.sections.first_where(it => @book.plan(it).reasons.is_empty()) else {
    _ = @is_accepted(reply, refused("no_work"))
    return
  }

  verdict = @book.plan(section)
  if not @is_accepted(reply, verdict.reasons) { return }
  sheet = json.decode<Sheet>(reply.body)
  boundary = verdict.boundary
  @book.jobs.push(Entry { id: sheet.id, section, crew: crew.name, held: boundary, boundary })
  expect sheet == @book.sheet(@book.jobs.size - 1)
  @last_read.push(sheet)
}

// Sends a step as the job's crew or the planner, after another crew may have tried to.
fn Day.send(edit self, at: Size, step: Str, body: Str) -> Reply {
  job = @book.jobs[at]
  path = "/jobs/{job.id}/{step}"
  if @one_in(10) and @crews.first_where(crew => crew.name != job.crew) is some(other) {
    _ = @is_accepted(other.post(path, body), refused("not_your_job"))
  }

  own = @crews.first_where(crew => crew.name == job.crew) else panic("every job has a crew")
  if @one_in(10) and step != "cancel" { @planner.post(path, body) } else { own.post(path, body) }
}

fn Day.read(edit self, at: Size, sheet: Sheet) {
  expect sheet == @book.sheet(at)
  @last_read[at] = sheet
}

fn Day.read_again(edit self, at: Size) {
  @read(at, json.decode<Sheet>(@planner.get("/jobs/{@book.jobs[at].id}").body))
}

fn Day.step(edit self, at: Size, step: Str, body: Str, reasons: [Reason]) {
  reply = @send(at, step, body)
  if @is_accepted(reply, reasons) {
    @read(at, json.decode<Sheet>(reply.body))
  } else {
    @read_again(at)
  }
}

// Notes a step that's about to be taken on a valve, if that has been called back.
fn Day.note_call_back(edit self, at: Size, valve: Str, step: ValveStep) {
  if not @book.is_released_to(at, valve) { return }
  callers = @book.callers_of(valve).size
  if callers == 1 { @tally.called_back_by_one.add(step) }
  if callers > 1 { @tally.called_back_by_several.add(step) }
}

fn Day.shut(edit self, at: Size, valve: Str) {
  @note_call_back(at, valve, :shut)
  @step(at, "shut", of_valve(valve), @book.shut(at, valve))
}

fn Day.open(edit self, at: Size, valve: Str) {
  @note_call_back(at, valve, :open)
  @step(at, "open", of_valve(valve), @book.open(at, valve))
}

fn Day.dig(edit self, at: Size) { @step(at, "dig", "", @book.dig(at)) }
fn Day.postpone(edit self, at: Size) { @step(at, "postpone", "", @book.postpone(at)) }

// A crew that has shut a valve, and not said so, doesn't give its word that it hasn't. The planner
// doesn't know what it has shut.
fn Day.cancel(edit self, at: Size) {
  _ = @is_accepted(@planner.post("/jobs/{@book.jobs[at].id}/cancel", ""), refused("cannot_cancel"))
  match @book.bar_to_cancelling(at) {
    some(bar) => @tally.bars_to_cancelling.add(bar)
    none if @has_turned.has(at) => return
    none => @tally.cancelled += 1
  }

  @step(at, "cancel", "", @book.cancel(at))
}

fn Day.finish(edit self, at: Size) {
  outcome = @pick(["renewed", "postponed"])
  @step(at, "finish", json.object().put("outcome", outcome).finish(), @book.finish(at, outcome))
}

fn Day.report_stuck(edit self, at: Size, valve: Str) {
  @note_call_back(at, valve, :stuck)
  reply = @send(at, "stuck", of_valve(valve))
  if not @is_accepted(reply, @book.check_report(at, valve)) { return @read_again(at) }

  // If any order of planning gives the server's plans, one that leaves its halted jobs to last
  // does.
  halted = @listed_jobs().filter(job => job.stuck.has(valve)).map(job => job.id)
  others = @book.active().filter(other => other != at and @book.jobs[other].boundary.has(valve))
  order = others.sorted_by(other => halted.has(@book.jobs[other].id))
  (result, reasons) = @book.report_stuck(at, valve, order)

  answer = json.decode<StuckReply>(reply.body)
  expect answer.result == result
  expect if answer.obstacle is some(reason) { reasons.has(reason) } else { reasons.is_empty() }
  @read(at, answer.job)
  @tally.results.add(result)
  @tally.others_widened += others.count(other => @book.brief_sheet(other).stage == "closing")
  @tally.others_halted += others.count(other => @book.brief_sheet(other).stage == "halted")
}

fn Day.really_shut_for(edit self, at: Size, valve: Str) {
  @really_shut.add(valve)
  @has_turned.add(at)
}

// The crew does what its last reply says.
fn Day.work_on(edit self, at: Size) {
  sheet = copy @last_read[at]
  if not sheet.to_open.is_empty() {
    valve = @pick(sheet.to_open)
    if @one_in(12) { return @report_stuck(at, valve) }
    @really_shut.swap_remove(valve)
    if not @one_in(6) { @open(at, valve) }
  } else if not @has_turned.has(at) and @one_in(8) {
    @cancel(at)
  } else if @one_in(8) {
    @report_stuck(
      at,
      @pick(if sheet.stage == "reopening" { sheet.to_shut } else { sheet.boundary }),
    )
  } else if not sheet.to_shut.is_empty() {
    valve = @pick(sheet.to_shut)
    @really_shut_for(at, valve)
    if not @one_in(6) { @shut(at, valve) }
  } else if sheet.stage == "halted" and @one_in(2) {
    // The crew forces the valve, which only counts if it has been repaired meanwhile.
    valve = @pick(sheet.stuck)
    @really_shut_for(at, valve)
    @shut(at, valve)
  } else if sheet.stage == "closing" {
    @dig(at)
  } else if @one_in(3) {
    @finish(at)
  } else {
    @read_again(at)
  }
}

// Any step at all, on any job. A crew's word is true, so one that's accepted turns the valve.
fn Day.try_anything(edit self, at: Size) {
  valve = if @one_in(2) { @any_valve() } else { @pick(@book.jobs[at].held.keys() + ["unknown"]) }
  sheet = @book.brief_sheet(at)
  match @rng.below(7) {
    0 => {
      if sheet.to_shut.has(valve) { @really_shut_for(at, valve) }
      @shut(at, valve)
    }
    1 => {
      if @book.is_released_to(at, valve) { @really_shut.swap_remove(valve) }
      @open(at, valve)
    }
    2 => @report_stuck(at, valve)
    3 => @dig(at)
    4 => @finish(at)
    5 => @cancel(at)
    else => @postpone(at)
  }
}

// Protected buildings get more than their share.
fn Day.order_bypass(edit self) {
  may_be_any = @one_in(3)
  buildings =
    @first_drawing.buildings.filter(it => it.protected or may_be_any).map(it => Text(it.id))
  (building, feed) = (@pick(buildings + ["B0", "unknown"]), @pick(@pipes() + ["J0"]))
  reply =
    @planner.post("/bypasses", json.object().put("building", building).put("feed", feed).finish())
  if not @is_accepted(reply, @book.check_order(building, feed)) { return }
  bypass = Bypass { id: reply.text_at("id"), building, feed, stage: "ordered" }
  expect reply.status() == 201 and json.decode<Bypass>(reply.body) == bypass
  @book.bypasses.push(bypass)
}

fn Day.burst(edit self, at: Size) -> List<Reason> {
  reasons = @book.report_failure(at)
  if reasons.is_empty() and not @book.is_acceptable() {
    @left_dry = Set.of(@book.outage().buildings)
    @tally.harmful_bursts += 1
  }

  reasons
}

fn Day.work_on_bypass(edit self) {
  if @book.bypasses.is_empty() or @one_in(4) { return @order_bypass() }
  at = @rng.below(@book.bypasses.size)
  path = "/bypasses/{@book.bypasses[at].id}"
  crew = @crews[@rng.below(@crews.size)]
  (reply, reasons) = match @rng.below(7) {
    0 => (crew.post("{path}/remove", ""), @book.remove(at))
    1 => (@planner.post("{path}/release", ""), @book.release(at))
    2 => (crew.post("{path}/fail", ""), @burst(at))
    else => (crew.post("{path}/connect", ""), @book.connect(at))
  }

  if @is_accepted(reply, reasons) and reply.status() != 204 {
    expect json.decode<Bypass>(reply.body) == @book.bypasses[at]
  }

  if reasons.any(it => it.buildings is not none or it.households is not none) {
    @tally.releases_refused_for_harm += 1
  }
}

fn Day.listed_bypasses(self) -> List<Bypass> {
  json.decode<Bypasses>(@planner.get("/bypasses").body).bypasses
}

fn Day.listed_jobs(self) -> List<Sheet> { json.decode<Sheets>(@planner.get("/jobs").body).jobs }

// This looks only at the replies and the real valves, so it also checks the rulebook's own rules.
fn Day.expect_no_harm(self, jobs: [Sheet], bypasses: [Bypass]) {
  hoses = bypasses
    .filter(it => it.stage == "connected")
    .map(it => Hose { building: it.building, feed: it.feed })
  expect plain.is_acceptable(@book.town, hoses, @really_shut)
    or plain.dry_buildings(@book.town, hoses, @really_shut).all(it => @left_dry.has(it.id))
  expect jobs.all(job => job.stage == "reopening" or not hoses.any(it => it.feed == job.section))
  flooded = plain.wet(@book.town, @really_shut.difference(@book.stuck))
  expect jobs.all(job => job.stage != "digging" or not flooded.has(job.section))
  expect jobs.all(job => jobs.all(other => not job.to_open.any(valve => other.boundary.has(valve))))
  expect jobs.all(job => jobs.all(other => not job.to_open.any(valve => other.to_shut.has(valve))))
  expect Set.of(jobs.map(job => job.section)).size == jobs.size
  if jobs.is_empty() { expect @really_shut.is_empty() }
}

// If every crew opened all that it's told to, no cut pipe that's dry would get water.
fn Day.expect_no_flood(self, jobs: [Sheet]) {
  shut = @book.counted_shut()
  left = shut.difference(Set.of(jobs.flat_map(job => job.to_open)))
  flooded = plain.wet(@book.town, left).difference(plain.wet(@book.town, shut))
  expect not @book.jobs.any(job => job.may_be_cut() and flooded.has(job.section))
}

fn Day.expect_right_lists(self) {
  expect json.decode<WholeOutage>(@planner.get("/outage").body) == @book.outage()
  expect json.decode<StuckValves>(@planner.get("/stuck-valves").body).valves
    == @book.stuck.keys().sorted()
  expect json.decode<Sections>(@planner.get("/sections").body).sections
    == @book.sections.map(section => Listed { section, job: @book.job_on(section) })
  expect json.decode<Sheets>(@planner.get("/history?limit=200").body).jobs
    == List.filled_by(@book.jobs.size, at => @book.brief_sheet(at)).reversed()
}

// About half of the turns go to the active jobs, so that those get through all of their stages.
fn Day.take_turn(edit self) {
  active = @book.active()
  match @rng.below(125) {
    0 => {
      kill()
      start([])
    }
    1..=2 => @list_sections()
    3..=6 => @redraw()
    7..=10 => @repair()
    11..=14 => @preview(@pick(@pipes()))
    15..=19 => @ask_for_work(none)
    20..=22 if not @book.jobs.is_empty() => @try_anything(@rng.below(@book.jobs.size))
    23..=32 if not active.is_empty() => @try_anything(active[@rng.below(active.size)])
    33..=89 if not active.is_empty() => @work_on(active[@rng.below(active.size)])
    100..=124 => @work_on_bypass()
    else => @ask_for_work(@pick(@pipes()))
  }

  // A job is seldom in this state for long enough that its crew would try by chance.
  for at in active {
    if @book.bar_to_cancelling(at) is some(:valve_passed_on) { @cancel(at) }
  }

  @look_around()
}

// Crews dig wherever they can, their valves fail under them, and they're slow to open any.
fn Day.take_turn_in_trenches(edit self) {
  active = @book.active()
  if active.is_empty() or @one_in(4) {
    @ask_for_work(@pick(@pipes()))
  } else if @one_in(10) {
    @repair()
  } else {
    at = active[@rng.below(active.size)]
    @read_again(at)
    sheet = copy @last_read[at]
    match sheet.stage {
      "closing" if not @book.jobs[at].was_cleared => if @one_in(3) {
        @postpone(at)
      } else {
        for valve in sheet.to_shut {
          @really_shut_for(at, valve)
          @shut(at, valve)
        }

        @dig(at)
      }
      "digging" => @report_stuck(at, @pick(sheet.boundary))
      "reopening" if not sheet.to_shut.is_empty() and @one_in(3) => {
        // The valve that's called back is bad, or the call comes too late.
        valve = @pick(sheet.to_shut)
        @really_shut.swap_remove(valve)
        if @one_in(2) { @report_stuck(at, valve) } else { @open(at, valve) }
      }
      "reopening" if not sheet.to_shut.is_empty() => @work_on(at)
      else => if @one_in(4) { @work_on(at) } else if @one_in(4) { @try_anything(at) }
    }
  }

  @look_around()
}

fn Day.look_around(edit self) {
  (jobs, bypasses) = (@listed_jobs(), @listed_bypasses())
  expect bypasses == @book.bypasses
  expect jobs == @book.active().map(at => @book.brief_sheet(at)).sorted_by(job => job.id[..])
  if @book.is_acceptable() { @left_dry = Set() }
  @expect_no_harm(jobs, bypasses)
  @expect_no_flood(jobs)
  expect not @book.active().any(at => @book.has_room_for(at))
  @tally.stages.extend(jobs.map(job => job.stage))
  if not @book.outage().on_bypass.is_empty() { @tally.turns_on_bypass += 1 }
  if @one_in(5) { @expect_right_lists() }
}

// An ordinary day seldom leaves a cut pipe depending on another job's valves.
pub type Kind = ordinary | in_trenches

// Plays out a day on a new server.
pub fn play(seed: u64, kind: Kind, planner: TestClient, crews: [TestClient]) -> Tally {
  var rng = random.new(seed)
  town = match kind {
    :ordinary => plain.random_town(edit rng)
    :in_trenches => plain.random_long_town(edit rng)
  }

  expect planner.put("/network", json.encode(town)).status() == 204
  var day = Day { rng, planner, crews, first_drawing: town, book: Rulebook { town } }
  day.list_sections()
  match kind {
    :ordinary => for _ in 0..150 { day.take_turn() }
    :in_trenches => for _ in 0..80 { day.take_turn_in_trenches() }
  }

  day.expect_right_lists()
  Tally { ..day.tally, given_room: day.book.times_room_given }
}
