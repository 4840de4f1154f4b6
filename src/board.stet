// The active jobs, the valves that they hold, and the bypasses. Only this module can change them,
// and each of its steps is proved to keep the rules in board_rules.stet.
part board_bypasses, board_call_backs, board_plans, board_rules, board_steps

import server/store
import ./bypass { Bypass, Bypasses, connects_no_more }
import ./layout
import ./network { Network }
import ./supply { Harm }

// These keep every change short, since other writers wait for it.
pub const max_jobs = 100
pub const max_boundary_valves = 100

pub type Stage = closing | digging | reopening

pub data Job {
  pipe: Size,
  stage: Stage = :closing,

  // The valves that may be shut on this job's account. While it's reopening, they're the ones that
  // its crew has yet to open.
  held: Set<Text>,

  boundary: Set<Text>,           // The valves that isolate the pipe.
  confirmed: Set<Text> = Set(),  // The valves that this job's crew has confirmed shut.

  // Once a crew has been cleared, the pipe may be cut, even if the clearance is withdrawn.
  was_cleared: Bool = false,

  // Its crew has taken no step since the claim. That isn't known of a job that was saved without
  // this field.
  is_untouched: Bool = false,
}

pub type Board {
  pub readonly jobs: Map<Text, Job> = Map(),
  pub readonly stuck: Set<Text> = Set(),  // The valves that can't be relied on to shut.

  // The valves that a crew confirmed shut, and left so for other jobs once its own work was over.
  pub readonly left_shut: Set<Text> = Set(),

  // The valves that passed to other jobs from one that was finished or postponed. Its crew may have
  // shut any of them, and not said so.
  pub readonly passed_on: Set<Text> = Set(),

  pub readonly bypasses: Bypasses = Map(),
}
  claim every method except [grant] { @has_only_jobs_of(old self) }
  claim every method except [confirm_open, cancel] { @holds_all_of(old self) }
  claim every method except [confirm_open] { @keeps_turned_valves_of(old self) }
  claim every method except [grant] { @keeps_touches_of(old self) }
  claim every method except [confirm_shut] { @confirms_no_more_than(old self) }
  claim every method except [clear_to_dig] { @digs_no_more_than(old self) }
  claim every method except [finish, release] { @keeps_cut_pipes_of(old self) }
  claim every method except [mark_repaired] { @keeps_stuck_marks_of(old self) }
  claim every method except [
    cancel,
    confirm_called_back,
    confirm_open,
    connect_bypass,
    mark_repaired,
    report_stuck,
    mark_stuck,
    withdraw_confirmation,
    widen_around,
  ] { @makes_no_room(old self) }
  claim every method except [grant, report_stuck, widen, widen_around, widen_halted] {
    @plans_no_more_than(old self)
  }
  claim every method except [
    order_bypass,
    connect_bypass,
    fail_bypass,
    release_bypass,
    remove_bypass,
  ] { identical(@bypasses, old @bypasses) }
  claim every method except [confirm_called_back] { @leaves_shut_only_what_was(old self) }

pub Board is store.Row

pub fn Board.new() -> Board { Board {} }

// Why a pipe can't be isolated now.
pub type Obstacle = no_isolation | too_many_valves | valve_being_opened(Text) | harm(Harm)

// Why a step isn't allowed.
pub table Refusal    | message: Str {
  section_taken      | "another job has this section"
  too_many_jobs      | "too many jobs are active"
  jobs_active        | "the pipes, valves and sources can't change while jobs are active"
  job_over           | "the work on this job is over"
  not_on_boundary    | "that valve isn't on this job's boundary"
  valve_stuck        | "that valve has been reported stuck"
  valves_unconfirmed | "not every boundary valve has been confirmed shut"
  never_cleared      | "this job was never cleared to dig, so it can only be postponed"
  was_cleared        | "the pipe may be cut, so this job can only be finished"
  cannot_cancel      | "the work on this job is over, or one of its valves may have been turned"
  not_released       | "that valve isn't one that this job has yet to open"
  not_stuck          | "that valve hasn't been reported stuck"
  feeds_bypass       | "the section feeds a connected bypass"
  feed_dry           | "the bypass's feed may be without water"
  has_bypass         | "a bypass to that building from that feed is already listed"
  too_many_bypasses  | "too many bypasses are listed"
  wrong_stage        | "the bypass isn't at the stage for this step"
  bypass_listed      | "a listed bypass's building or feed is missing"
}

// The valves that the jobs which pass the test hold.
pub fn Board.held_by(self, is_wanted: fn(Text, Job) -> Bool) -> Set<Text> {
  claim every valve: Text {
    result.has(valve) == any id, job in @jobs { is_wanted(id, job) and job.held.has(valve) }
  }

  var valves = Set<Text>()
  for id, job in @jobs {
    if is_wanted(id, job) { valves.add_all(job.held) }
  }

  valves
}

// All the valves that may be shut.
pub fn Board.held(self) -> Set<Text> {
  claim every valve: Text { result.has(valve) == @holds(valve) }

  @held_by((_, _) => true)
}

fn Board.held_only_by(self, id: Str) -> Set<Text> {
  claim every valve: Text { result.has(valve) == @is_held_only_by(id, valve) }

  @jobs[id].held.difference(@held_by((other_id, _) => other_id != id))
}

fn Board.being_opened(self) -> Set<Text> {
  claim every valve: Text { result.has(valve) == @is_being_opened(valve) }

  @held_by((_, job) => job.stage is :reopening)
}

fn Board.known_shut(self) -> Set<Text> {
  claim every valve: Text { result.has(valve) == @is_known_shut(valve) }

  var valves = @left_shut
  for _, job in @jobs { valves.add_all(job.confirmed) }
  valves
}

pub fn Board.is_reopening(self, id: Str) -> Bool {
  @jobs.get(id) is some(job) and job.stage is :reopening
}

pub fn Board.job_on(self, pipe: Size) -> Text? {
  claim (result is none) == every _, job in @jobs { job.pipe != pipe }

  for id, job in @jobs {
    if job.pipe == pipe { return id }
  }

  none
}

// Returns a job that hasn't begun to reopen its valves.
fn Board.job_at_work(self, id: Str) -> Job {
  job = @jobs.get(id) else fail Refusal.job_over
  if job.stage is :reopening { fail Refusal.job_over }
  job
}

fn Board.has_yet_to_open(self, id: Str, valve: Str) -> Bool {
  @jobs.get(id) is some(job) and job.stage is :reopening and job.held.has(valve)
}

// What became of the job whose crew found a stuck valve. If its work was already over, the valve is
// just recorded.
pub type Fallback = widened | postponed(Obstacle) | halted(Obstacle) | recorded

// Every job that relied on the valve loses its clearance, and gets a wider plan if one is allowed.
// One that can't have it is halted, with its valves as they are. The reporting job is postponed
// instead, unless its pipe may be cut. The others never are, since their crews may be out shutting
// valves, and wouldn't know that those had been released.
pub fn Board.report_stuck(edit self, network: Network, id: Str, valve: Str) -> Fallback {
  claim if (old self).is_sound(network) { @is_sound(network) }
  claim @plans_no_harm(old self, network)
  claim if succeeds {
    @stuck.has(valve) and (old self).is_at_work(id) == (result is not :recorded)
  }

  claim if (old self).is_sound(network) {
    succeeds
      == (((old self).is_at_work(id) and (old @jobs)[id].boundary.has(valve))
        or (old self).has_yet_to_open(id, valve))
  }

  claim if fails and (old self).is_sound(network) { identical(self, old self) }
  claim if (old self).has_yet_to_open(id, valve) { identical(@jobs, old @jobs) }
  claim if succeeds { (result is :postponed(_) | :recorded) == not @is_at_work(id) }
  claim if succeeds and (old self).is_at_work(id) {
    not @is_untouched(id) and @doubts_valves_of(old self, id)
  }

  claim @keeps_other_jobs_of(old self, id)
  claim if @is_at_work(id) { @keeps_job_of(old self, id) }
  claim @floods_no_trench(old self, network)

  // No job relies on a valve that's being opened.
  if @has_yet_to_open(id, valve) {
    @stuck.add(valve)
    return :recorded
  }

  if not @job_at_work(id).boundary.has(valve) { fail Refusal.not_on_boundary }
  @mark_touched(id)
  @mark_stuck(valve)
  prove @keeps_other_jobs_of(old self, id) and @keeps_job_of(old self, id)
  prove @plans_no_more_than(old self)
  spec marked = self
  found = @widen_around(network, id, valve)
  proof two_steps_plan_no_harm(old self, marked, self, network)
  prove @keeps_other_jobs_of(old self, id) and @keeps_job_of(old self, id)
  prove every other: Text {
    if @is_known_shut(other) { (old self).is_known_shut(other) }
  } by {
    knows_no_more(self, old self)
  }

  // Releasing comes last, or the released valves could stand in the way of the others' plans.
  obstacle = found else return :widened
  if @jobs[id].was_cleared { return :halted(obstacle) }
  spec replanned = self
  @postpone(network, id)
  proof replanning_floods_nothing(old self, replanned, self, network)
  :postponed(obstacle)
}

// Widens the job, and then the others that relied on the valve. Returns what's in the job's own
// way.
fn Board.widen_around(edit self, network: Network, id: Str, valve: Str) -> Obstacle? {
  proved require @is_at_work(id)
  claim if (old self).is_sound(network) { succeeds and @is_sound(network) }
  claim @only_replans(old self)
  claim @plans_no_harm(old self, network)
  claim Board.survey.calls.size <= 1
  claim @forgets_only_stuck_valves_of(old self)
    and @keeps_other_jobs_of(old self, id)
    and @keeps_job_of(old self, id)

  var survey = @survey(network)
  found = @widen(edit survey, network, id)
  for other_id in @jobs.keys() {
    invariant survey.is_of(self, network) and @only_replans(old self)
    invariant if (old self).is_sound(network) { @is_sound(network) }
    invariant @plans_no_harm(old self, network)

    if other_id != id and @jobs[other_id].boundary.has(valve) {
      spec untried = self
      _ = @widen(edit survey, network, other_id)

      // A plan is checked beside those before it, and one that's refused changes nothing.
      proof two_steps_plan_no_harm(old self, untried, self, network)
    }
  }

  found
}

fn Board.mark_touched(edit self, id: Str) {
  claim every network: Network {
    if (old self).is_sound(network) { @is_sound(network) }
  }

  claim @has_same_marks_as(old self) and not @is_untouched(id) and @doubts_valves_of(old self, id)
  claim every valve: Text { @is_known_shut(valve) == (old self).is_known_shut(valve) }
  claim every other_id: Text {
    @is_at_work(other_id) == (old self).is_at_work(other_id)
      and if @is_at_work(other_id) { @keeps_job_of(old self, other_id) }
  }

  @jobs[id].is_untouched = false
}

fn Board.mark_stuck(edit self, valve: Str) {
  claim every network: Network {
    if (old self).is_sound(network) { @is_sound(network) }
  }

  claim @stuck.has(valve) and @forgets_only_stuck_valves_of(old self)
  claim every id: Text {
    if (old self).is_at_work(id) { @keeps_job_of(old self, id) }
  }

  ids = @jobs.keys()
  for done, id in ids {
    invariant every network: Network {
      if (old self).is_sound(network) { @is_sound(network) }
    }

    invariant @follows(old self) and identical(@stuck, old @stuck)
    invariant every other: Text {
      if (old self).is_at_work(other) { @keeps_job_of(old self, other) }
    }

    invariant every other: Text { @jobs.has(other) == (old @jobs).has(other) }
    invariant every earlier in ids[..done] { not @has_confirmed(earlier, valve) }
    invariant every other: Text {
      if (old self).is_known_shut(other) { @is_known_shut(other) or other == valve }
    }

    @withdraw_confirmation(id, valve)
  }

  // No job counts on the valve any longer, so it can be marked.
  prove every _, job in @jobs { not job.confirmed.has(valve) }

  @left_shut.swap_remove(valve)
  @stuck.add(valve)
}

fn Board.withdraw_confirmation(edit self, id: Str, valve: Str) {
  claim every network: Network {
    if (old self).is_sound(network) { @is_sound(network) }
  }

  edit job = @jobs[id]
  job.confirmed.swap_remove(valve)
  if job.stage is :digging and job.boundary.has(valve) { job.stage = :closing }
}

// Plans the job again around the stuck valves, or returns why it can't. It goes on holding the
// valves that are now inside its boundary, since they may be shut. The survey is kept up to
// date, since a new one for each of many jobs could take longer than a change may.
fn Board.widen(edit self, edit survey: Survey, network: Network, id: Str) -> Obstacle? {
  proved require survey.is_of(self, network)
  claim survey.is_of(self, network)
  claim @has_same_marks_as(old self)
  claim if fails or result is not none { identical(self, old self) }
  claim succeeds == (old self).is_at_work(id)
  claim if succeeds and result is not none { not @has_room_for(network, @jobs[id].pipe) }
  claim every other_id: Text {
    if other_id != id { identical(@jobs.get(other_id), (old @jobs).get(other_id)) }
  }

  claim if succeeds and result is none {
    @jobs.get(id) is some(job)
      and job.is_replanned((old @jobs)[id])
      and not job.relies_on_any(@stuck)
  }

  claim if (old self).is_sound(network) { @is_sound(network) }
  claim @plans_no_harm(old self, network)

  job = @job_at_work(id)
  boundary = @plan(survey, network, job.pipe) catch obstacle { return obstacle }
  survey.held.add_all(boundary)
  @jobs[id] = Job { ..job, stage: :closing, held: job.held.union(boundary), boundary }
  proof widening_is_sound(self, old self, network, id)
  none
}

fn Board.is_halted(self, job: Job) -> Bool {
  claim result == job.relies_on_any(@stuck)

  job.stage is :closing and job.boundary.has_any(@stuck)
}

// Gives each halted job its wider plan, if that's allowed now. Those whose pipe may be cut go
// first, and ids sort in the order of their claims. A plan never makes room, so one round is
// enough.
pub fn Board.widen_halted(edit self, network: Network) {
  claim if (old self).is_sound(network) { @is_sound(network) }
  claim succeeds and @only_widens_halted_jobs_of(old self)
  claim @plans_no_harm(old self, network)
  claim @keeps_no_job_waiting(network)
  claim Board.survey.calls.size <= 1
  claim every valve: Text { @is_known_shut(valve) == (old self).is_known_shut(valve) }
  claim every id: Text {
    @is_at_work(id) == (old self).is_at_work(id)
      and if @is_at_work(id) { @keeps_job_of(old self, id) }
  }

  claim @has_same_marks_as(old self)

  if not @jobs.any((_, job) => @is_halted(job)) { return }
  var survey = @survey(network)
  ids = @jobs.keys().sorted_by(id => (not @jobs[id].was_cleared, id[..]))
  for done, id in ids {
    invariant every earlier in ids[..done] {
      if @jobs.get(earlier) is some(job) and job.relies_on_any(@stuck) {
        not @has_room_for(network, job.pipe)
      }
    }

    invariant @makes_no_room(old self)
    invariant survey.is_of(self, network) and @only_widens_halted_jobs_of(old self)
    invariant @has_same_marks_as(old self)
    invariant if (old self).is_sound(network) { @is_sound(network) }
    invariant @plans_no_harm(old self, network)

    if not @is_halted(@jobs[id]) { continue }
    spec untried = self
    _ = @widen(edit survey, network, id)
    proof room_only_shrinks(self, untried, network)

    // A plan is checked beside those before it, and one that's refused changes nothing.
    proof two_steps_plan_no_harm(old self, untried, self, network)
  }

  prove every id, _ in @jobs { ids.has(id) }
}

// Plans that were widened stay so. A halted job can go on, once its crew confirms the valve shut.
pub fn Board.mark_repaired(edit self, valve: Str) {
  claim every network: Network {
    if (old self).is_sound(network) { @is_sound(network) }
  }

  claim succeeds == (old @stuck).has(valve)
  claim every other: Text {
    @stuck.has(other) == ((old @stuck).has(other) and other != valve)
  }

  if not @stuck.swap_remove(valve) { fail Refusal.not_stuck }
}
