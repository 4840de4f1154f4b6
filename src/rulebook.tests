// The whole service as README.md and NOTES.md describe it, kept in plain lists. It never looks at
// the board. Each step returns every true reason for refusing it, and is taken if there's none.
import json { Json }
import ./drawing { Building, Drawing }
import ./plain { Hose, Reason, Valves, Verdict }

pub data Outage is Json { households: Int, buildings: List<Text> }

pub data WholeOutage is Json { households: Int, buildings: List<Text>, on_bypass: List<Text> }

fn outage_of(buildings: [Building]) -> Outage {
  Outage {
    households: buildings.sum(it => Int(it.households)),
    buildings: buildings.map(it => Text(it.id)),
  }
}

// A job as a client reads it.
pub data Sheet is Json {
  id: Text,
  section: Text,
  crew: Text,
  stage: Text,
  outcome: Text?,
  boundary: List<Text>,
  to_shut: List<Text>,
  stuck: List<Text>,
  to_open: List<Text>,
  loses_water: Outage?,
}

// A job is active for as long as it holds a valve, and its work is over once it has an outcome.
pub data Entry {
  id: Text,
  section: Text,
  crew: Text,
  held: Set<Text>,
  boundary: Set<Text>,
  confirmed: Set<Text> = Set(),
  is_cleared: Bool = false,
  was_cleared: Bool = false,
  has_reported: Bool = false,  // A valve shut or stuck.
  outcome: Text? = none,

  // The valves that it held when it was finished or postponed, and that nobody has opened since.
  unopened: Set<Text> = Set(),
}

pub data Bypass is Json { id: Text, building: Text, feed: Text, stage: Text }

fn Bypass.awaits_connection(self) -> Bool { @stage == "ordered" or @stage == "failed" }

pub data Rulebook {
  town: Drawing,
  sections: List<Text> = [],
  stuck: Set<Text> = Set(),
  said_shut: Set<Text> = Set(),  // Confirmed by some crew, and neither stuck nor released since.
  jobs: List<Entry> = [],  // Every job that there has been. The steps name one by its position.
  bypasses: List<Bypass> = [],  // Those that are listed, oldest first.
  times_room_given: Int = 0,
}

pub fn refused(error: Str) -> List<Reason> { [Reason { error }] }

pub fn Rulebook.active(self) -> List<Size> {
  List.filled_by(@jobs.size, at => Size(at)).filter(at => not @jobs[at].held.is_empty())
}

fn Rulebook.held_by(self, is_wanted: fn(Entry) -> Bool) -> Set<Text> {
  Set.of(@jobs.filter(is_wanted).flat_map(job => job.held.keys()))
}

fn Rulebook.held(self) -> Set<Text> { @held_by(_ => true) }

pub fn Rulebook.hoses(self) -> List<Hose> {
  @bypasses
    .filter(it => it.stage == "connected")
    .map(it => Hose { building: it.building, feed: it.feed })
}

fn Rulebook.released(self) -> Set<Text> { @held_by(job => job.outcome is not none) }

pub fn Rulebook.counted_shut(self) -> Set<Text> { @said_shut.union(@released()).difference(@stuck) }

pub fn Entry.may_be_cut(self) -> Bool { @was_cleared and @outcome is none }

fn Rulebook.called_back_by(self, job: Entry) -> Set<Text> {
  if not job.may_be_cut() { return Set() }
  plain.kept_for(@town, job.section, @counted_shut(), @released())
}

// The jobs whose pipes call the valve back.
pub fn Rulebook.callers_of(self, valve: Str) -> List<Size> {
  @active().filter(at => @called_back_by(@jobs[at]).has(valve))
}

fn Rulebook.judge(self, section: Str) -> Verdict {
  released = @released()
  plain.judge(@town, @hoses(), Valves { held: @held(), released, stuck: @stuck }, section)
}

pub fn Rulebook.job_on(self, section: Str) -> Text? {
  @jobs.first_where(job => job.section == section and not job.held.is_empty())?.id
}

pub fn Rulebook.plan(self, section: Str) -> Verdict {
  var verdict = @judge(section)
  if not @sections.has(section) {
    verdict.reasons = refused("not_found")
  } else if @job_on(section) is not none {
    verdict.reasons = refused("section_taken")
  }

  verdict
}

pub fn Rulebook.is_acceptable(self) -> Bool { plain.is_acceptable(@town, @hoses(), @held()) }

pub fn Rulebook.outage(self) -> WholeOutage {
  dry = outage_of(plain.dry_buildings(@town, @hoses(), @held()))
  on_dry_pipes = outage_of(plain.dry_buildings(@town, [], @held())).buildings
  on_bypass = on_dry_pipes.filter(building => not dry.buildings.has(building))
  WholeOutage { households: dry.households, buildings: dry.buildings, on_bypass }
}

pub fn Rulebook.losses(self, id: Str, own: Set<Text>) -> Outage {
  outage_of(plain.losses(@town, @hoses(), own, @held_by(job => job.id != id)))
}

// A job as it's shown in a list.
pub fn Rulebook.brief_sheet(self, at: Size) -> Sheet {
  job = @jobs[at]
  boundary = job.boundary.keys().sorted()
  stuck = boundary.filter(valve => @stuck.has(valve))
  released: List<Text> = if job.outcome is none { [] } else { job.held.keys().sorted() }
  called_back = released.filter(valve => not @callers_of(valve).is_empty())
  Sheet {
    id: job.id,
    section: job.section,
    crew: job.crew,
    stage: if job.held.is_empty() {
      "ended"
    } else if job.outcome is not none {
      "reopening"
    } else if not stuck.is_empty() {
      "halted"
    } else if job.is_cleared {
      "digging"
    } else {
      "closing"
    },
    outcome: job.outcome,
    boundary,
    to_shut: called_back
      + boundary.filter(valve => not job.confirmed.has(valve) and not @stuck.has(valve)),
    stuck,
    to_open: if called_back.is_empty() { released } else { [] },
    loses_water: none,
  }
}

pub fn Rulebook.sheet(self, at: Size) -> Sheet {
  job = @jobs[at]
  var sheet = @brief_sheet(at)
  if not job.held.is_empty() { sheet.loses_water = @losses(job.id, job.held) }
  sheet
}

// Says why the job's crew can't report on this valve.
pub fn Rulebook.check_valve(self, at: Size, valve: Str) -> List<Reason> {
  if @jobs[at].outcome is not none { return refused("job_over") }
  if @jobs[at].boundary.has(valve) { [] } else { refused("not_on_boundary") }
}

pub fn Rulebook.is_released_to(self, at: Size, valve: Str) -> Bool {
  @jobs[at].outcome is not none and @jobs[at].held.has(valve)
}

pub fn Rulebook.shut(edit self, at: Size, valve: Str) -> List<Reason> {
  if @is_released_to(at, valve) and not @callers_of(valve).is_empty() {
    for caller in @callers_of(valve) { @jobs[caller].held.add(valve) }
    @jobs[at].held.swap_remove(valve)
    @said_shut.add(valve)
    @give_room()
    return []
  }

  reasons = @check_valve(at, valve)
  if not reasons.is_empty() { return reasons }
  if @stuck.has(valve) { return refused("valve_stuck") }
  @jobs[at].confirmed.add(valve)
  @jobs[at].has_reported = true
  @said_shut.add(valve)
  []
}

pub fn Rulebook.dig(edit self, at: Size) -> List<Reason> {
  edit job = @jobs[at]
  if job.outcome is not none { return refused("job_over") }
  if not job.confirmed.has_all(job.boundary) { return refused("valves_unconfirmed") }
  (job.is_cleared, job.was_cleared) = (true, true)
  []
}

pub fn Rulebook.finish(edit self, at: Size, outcome: Str) -> List<Reason> {
  if @jobs[at].outcome is not none { return refused("job_over") }
  if not @jobs[at].was_cleared { return refused("never_cleared") }
  @end_work(at, outcome)
  []
}

pub fn Rulebook.postpone(edit self, at: Size) -> List<Reason> {
  if @jobs[at].outcome is not none { return refused("job_over") }
  if @jobs[at].was_cleared { return refused("was_cleared") }
  @end_work(at, "postponed")
  []
}

// Why a job can't be cancelled, though a client is only told that it can't.
pub type Bar = work_over | cleared | reported | valve_passed_on

pub fn Rulebook.bar_to_cancelling(self, at: Size) -> Bar? {
  job = @jobs[at]
  if job.outcome is not none { return :work_over }
  if job.was_cleared { return :cleared }
  if job.has_reported { return :reported }
  still_held = @held_by(other => other.id != job.id)
  if @jobs.all(other => still_held.has_all(other.unopened)) { none } else { :valve_passed_on }
}

pub fn Rulebook.cancel(edit self, at: Size) -> List<Reason> {
  if @bar_to_cancelling(at) is not none { return refused("cannot_cancel") }
  @jobs[at] = Entry { ..@jobs[at], held: Set(), boundary: Set(), outcome: "cancelled" }
  @give_room()
  []
}

fn Rulebook.end_work(edit self, at: Size, outcome: Str) {
  job = copy @jobs[at]
  freed = job.held.difference(@held_by(other => other.id != job.id))
  for edit other in @jobs {
    if other.id != job.id and other.was_cleared and other.outcome is none {
      other.held.add_all(plain.kept_for(@town, other.section, @said_shut, freed))
    }
  }

  held = freed.difference(@held_by(other => other.id != job.id))
  @said_shut = @said_shut.difference(held)
  @jobs[at] = Entry { ..job, held, boundary: Set(), outcome, unopened: job.held }
  if outcome == "renewed" { @sections.retain(section => section != job.section) }
}

pub fn Rulebook.open(edit self, at: Size, valve: Str) -> List<Reason> {
  if not @is_released_to(at, valve) { return refused("not_released") }
  @jobs[at].held.swap_remove(valve)
  for edit other in @jobs { other.unopened.swap_remove(valve) }
  @give_room()
  []
}

// A crew may also report a valve stuck while it has yet to open it.
pub fn Rulebook.check_report(self, at: Size, valve: Str) -> List<Reason> {
  if @is_released_to(at, valve) { [] } else { @check_valve(at, valve) }
}

// Takes a report that check_report allows, and returns its result and the reasons for that. The
// spec leaves open the order in which the other jobs are planned again, so the caller gives one.
pub fn Rulebook.report_stuck(
  edit self,
  at: Size,
  valve: Str,
  order: [Size],
) -> (Text, List<Reason>) {
  @stuck.add(valve)
  @jobs[at].has_reported = true
  answer: (Text, List<Reason>) = if @jobs[at].outcome is none {
    @plan_around(at, valve, order)
  } else {
    ("recorded", [])
  }

  @give_room()
  answer
}

fn Rulebook.plan_around(edit self, at: Size, valve: Str, order: [Size]) -> (Text, List<Reason>) {
  @said_shut.swap_remove(valve)
  for edit job in @jobs { job.confirmed.swap_remove(valve) }
  reasons = @plan_again(at)
  for other in order {
    if other != at and @jobs[other].boundary.has(valve) { _ = @plan_again(other) }
  }

  if reasons.is_empty() { return ("widened", reasons) }
  if @jobs[at].was_cleared { return ("halted", reasons) }
  @end_work(at, "postponed")
  ("postponed", reasons)
}

fn Rulebook.plan_again(edit self, at: Size) -> List<Reason> {
  verdict = @judge(@jobs[at].section)
  edit job = @jobs[at]
  job.is_cleared = false
  if verdict.reasons.is_empty() {
    job.boundary = verdict.boundary
    job.held.add_all(verdict.boundary)
  }

  verdict.reasons
}

// The job is halted, though its wider plan is allowed.
pub fn Rulebook.has_room_for(self, at: Size) -> Bool {
  @brief_sheet(at).stage == "halted" and @judge(@jobs[at].section).reasons.is_empty()
}

fn Rulebook.give_room(edit self) {
  for may_be_cut in [true, false] {
    for at in @active() {
      if @jobs[at].was_cleared == may_be_cut and @has_room_for(at) {
        _ = @plan_again(at)
        @times_room_given += 1
      }
    }
  }
}

pub fn Rulebook.repair(edit self, valve: Str) -> List<Reason> {
  if not @stuck.swap_remove(valve) { return refused("not_stuck") }
  @give_room()
  []
}

// The new drawing has the same pipes and sources.
pub fn Rulebook.redraw(edit self, town: Drawing) -> List<Reason> {
  if not @bypasses.all(bypass => town.buildings.any(it => it.id == bypass.building)) {
    return refused("bypass_listed")
  }

  if not @active().is_empty() and town.valves != @town.valves { return refused("jobs_active") }
  reasons = plain.harms(town, @hoses(), @held())
  if not reasons.is_empty() { return reasons }
  @town = town
  @give_room()
  []
}

pub fn Rulebook.check_order(self, building: Str, feed: Str) -> List<Reason> {
  is_good = @town.buildings.any(it => it.id == building and it.pipe != feed)
    and @town.pipes.any(it => it.id == feed)
  if not is_good { return refused("bad_bypass") }
  if @bypasses.any(it => it.building == building and it.feed == feed) {
    refused("has_bypass")
  } else {
    []
  }
}

pub fn Rulebook.connect(edit self, at: Size) -> List<Reason> {
  if not @bypasses[at].awaits_connection() { return refused("wrong_stage") }
  if not plain.wet(@town, @held()).has(@bypasses[at].feed) { return refused("feed_dry") }
  @bypasses[at].stage = "connected"
  @give_room()
  []
}

pub fn Rulebook.report_failure(edit self, at: Size) -> List<Reason> {
  if @bypasses[at].stage != "connected" { return refused("wrong_stage") }
  @bypasses[at].stage = "failed"
  []
}

pub fn Rulebook.release(edit self, at: Size) -> List<Reason> {
  bypass = copy @bypasses[at]
  if bypass.stage == "released" { return refused("wrong_stage") }
  others = @hoses().filter(it => it != Hose { building: bypass.building, feed: bypass.feed })
  reasons = plain.harms(@town, others, @held())
  if reasons.is_empty() { @bypasses[at].stage = "released" }
  reasons
}

pub fn Rulebook.remove(edit self, at: Size) -> List<Reason> {
  if @bypasses[at].stage != "released" { return refused("wrong_stage") }
  @bypasses.remove(at)
  []
}

pub fn Rulebook.connect_ordered_and_failed(edit self) {
  for edit bypass in @bypasses {
    if bypass.awaits_connection() { bypass.stage = "connected" }
  }

  @give_room()
}
