// What clients are shown of plans, jobs and the outage.
part view_rules

import error
import json { Json }
import ./board { Board, calling_back_is_enough, Job }
import ./network { Network, Tap }
import ./state { isolates_its_section, Outcome, State }
import ./supply

pub data Outage { households: Int, buildings: List<Text> }
pub Outage is Json

fn outage_of(taps: [Tap]) -> Outage {
  Outage {
    households: taps.sum(tap => Int(tap.households)),
    buildings: taps.map(tap => tap.building),
  }
}

pub data OutageView { households: Int, buildings: List<Text>, on_bypass: List<Text> }
pub OutageView is Json

// Everyone who may be without water, because of all the jobs together, and those whom a bypass
// spares.
pub fn outage(state: State) -> OutageView {
  held = state.board.held()
  dry = outage_of(supply.dry_taps(state.network.value, state.board.bypasses, held))
  spared = supply.taps_on_bypass(state.network.value, state.board.bypasses, held)
  OutageView {
    households: dry.households,
    buildings: dry.buildings,
    on_bypass: spared.map(tap => tap.building),
  }
}

pub data PlanView { section: Text, boundary: List<Text>, loses_water: Outage }
pub PlanView is Json

pub fn plan(network: Network, board: Board, section: Str, boundary: Set<Text>) -> PlanView {
  losses = supply.losses(network, board.bypasses, boundary, board.held())
  PlanView { section, boundary: in_order(boundary), loses_water: outage_of(losses) }
}

fn in_order(valves: Set<Text>) -> List<Text> {
  claim every valve: Text { result.has(valve) == valves.has(valve) }

  valves.keys().sorted()
}

pub type StageView = closing | halted | digging | reopening | ended

// Only this module can make or change one, so its claims cover every reply that shows a job.
pub type JobView {
  pub readonly id: Text,
  pub readonly section: Text,
  pub readonly crew: Text,
  pub readonly claimed_at: Moment,
  pub readonly stage: StageView = :ended,
  pub readonly outcome: Outcome?,
  pub readonly boundary: List<Text> = [],
  pub readonly to_shut: List<Text> = [],
  pub readonly stuck: List<Text> = [],
  pub readonly to_open: List<Text> = [],
  pub readonly loses_water: Outage? = none,  // Lists leave this out.
}

pub JobView is Json

// The called-back valves, as far as these jobs' views need them. Finding them takes a search, and
// only a reopening job shows any, so without such a job there's no search and the set is empty.
fn called_back_for(state: State, ids: [Text]) -> Set<Text> {
  if not ids.any(id => state.board.is_reopening(id)) { return Set() }
  state.board.called_back_valves(state.network.value)
}

// It's given the called-back valves, so that a list of jobs only searches for them once.
fn job_in_brief(state: State, called_back: Set<Text>, id: Str) -> JobView {
  proved require every valve: Text {
    if state.board.is_reopening(id) {
      called_back.has(valve) == state.board.is_called_back(state.network.value, valve)
    }
  }

  claim if succeeds { result.shows(state, id) }
  claim if succeeds and state.is_sound() { result.is_safe_to_follow(state) } by {
    a_true_view_is_safe(result, state, id)
  }

  record = error.found(state.records.get(id))
  view = JobView {
    id,
    section: record.section,
    crew: record.crew_name,
    claimed_at: record.claimed_at,
    outcome: record.outcome,
  }

  active = state.board.jobs.get(id) else return view
  stuck = active.boundary.intersection(state.board.stuck)
  to_shut = if active.stage is :reopening {
    active.held.intersection(called_back)
  } else {
    active.boundary.difference(active.confirmed).difference(stuck)
  }

  JobView {
    ..view,
    stage: match active.stage {
      :closing => if stuck.is_empty() { :closing } else { :halted }
      :digging => :digging
      :reopening => :reopening
    },
    boundary: in_order(active.boundary),
    to_shut: in_order(to_shut),
    stuck: in_order(stuck),
    to_open: if active.stage is :reopening and to_shut.is_empty() {
      in_order(active.held)
    } else {
      []
    },
  }
}

// Jobs as they're shown in a list.
pub fn jobs_in_brief(state: State, ids: [Text]) -> List<JobView> {
  claim if succeeds {
    result.size == ids.size and every i, view in result { view.shows(state, ids[i]) }
  }

  claim if succeeds and state.is_sound() {
    every view in result { view.is_safe_to_follow(state) }
  }

  called_back = called_back_for(state, ids)
  ids.map(id => job_in_brief(state, called_back, id))
}

pub fn job(state: State, id: Str) -> JobView {
  claim if succeeds { result.shows(state, id) }
  claim if succeeds and state.is_sound() { result.is_safe_to_follow(state) }

  var view = job_in_brief(state, called_back_for(state, [Text(id)]), id)
  if state.board.jobs.get(id) is some(active) {
    others = state.board.held_by((other_id, _) => other_id != id)
    losses = supply.losses(state.network.value, state.board.bypasses, active.held, others)
    view.loses_water = outage_of(losses)
  }

  view
}
