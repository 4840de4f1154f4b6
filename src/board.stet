// The active jobs, the valves that they hold, and the bypasses. Only this module can change them,
// and each of its steps is proved to keep the rules in board_rules.stet.
//
// The parts on the first line below are the steps. Those on the second are for the prover, and
// board_rules.stet is the one to read first.
part board_bypasses, board_call_backs, board_plans, board_steps, board_stuck_valves
part board_changes, board_lemmas, board_rules, board_terms

import server/store
import ./bypass { Bypass, Bypasses, connects_no_more }
import ./layout
import ./network { Network }
import ./supply { Harm }

// These keep every change short, since other writers wait for it.
pub const max_jobs = 100
pub const max_boundary_valves = 100

pub type Stage = closing | digging | reopening

pub data Job {
  pipe: Size,
  stage: Stage = :closing,

  // The valves that may be shut on this job's account. While it's reopening, they're the ones that
  // its crew has yet to open.
  held: Set<Text>,

  boundary: Set<Text>,           // The valves that isolate the pipe.
  confirmed: Set<Text> = Set(),  // The valves that this job's crew has confirmed shut.

  // Once a crew has been cleared, the pipe may be cut, even if the clearance is withdrawn.
  was_cleared: Bool = false,

  // Its crew has taken no step since the claim. That isn't known of a job that was saved without
  // this field.
  is_untouched: Bool = false,
}

fn Job.pipe_may_be_cut(self) -> Bool { @was_cleared and @stage is not :reopening }

pub type Board {
  pub readonly jobs: Map<Text, Job> = Map(),
  pub readonly stuck: Set<Text> = Set(),  // The valves that can't be relied on to shut.

  // The valves that a crew confirmed shut, and left so for other jobs once its own work was over.
  pub readonly left_shut: Set<Text> = Set(),

  // The valves that passed to other jobs from one that was finished or postponed. Its crew may have
  // shut any of them, and not said so.
  pub readonly passed_on: Set<Text> = Set(),

  pub readonly bypasses: Bypasses = Map(),
}
  claim every method except [grant] { @has_only_jobs_of(old self) }
  claim every method except [confirm_open, cancel] { @holds_all_of(old self) }
  claim every method except [confirm_open] { @keeps_turned_valves_of(old self) }
  claim every method except [grant] { @keeps_touches_of(old self) }
  claim every method except [confirm_shut] { @confirms_no_more_than(old self) }
  claim every method except [clear_to_dig] { @digs_no_more_than(old self) }
  claim every method except [finish, end_work, release] { @keeps_cut_pipes_of(old self) }
  claim every method except [mark_repaired] { @keeps_stuck_marks_of(old self) }
  claim every method except [
    cancel,
    confirm_called_back,
    confirm_open,
    connect_bypass,
    mark_repaired,
    report_stuck,
    mark_stuck,
    withdraw_confirmation,
    widen_around,
  ] { @makes_no_room(old self) }
  claim every method except [grant, report_stuck, widen, widen_around, widen_halted] {
    @plans_no_more_than(old self)
  }
  claim every method except [
    order_bypass,
    connect_bypass,
    fail_bypass,
    release_bypass,
    remove_bypass,
  ] { identical(@bypasses, old @bypasses) }
  claim every method except [confirm_called_back] { @leaves_shut_only_what_was(old self) }

pub Board is store.Row

pub fn Board.new() -> Board { Board {} }

// Why a pipe can't be isolated now.
pub type Obstacle = no_isolation | too_many_valves | valve_being_opened(Text) | harm(Harm)

// Why a step isn't allowed.
pub table Refusal    | message: Str {
  section_taken      | "another job has this section"
  too_many_jobs      | "too many jobs are active"
  jobs_active        | "the pipes, valves and sources can't change while jobs are active"
  job_over           | "the work on this job is over"
  not_on_boundary    | "that valve isn't on this job's boundary"
  valve_stuck        | "that valve has been reported stuck"
  valves_unconfirmed | "not every boundary valve has been confirmed shut"
  never_cleared      | "this job was never cleared to dig, so it can only be postponed"
  was_cleared        | "the pipe may be cut, so this job can only be finished"
  cannot_cancel      | "the work on this job is over, or one of its valves may have been turned"
  not_claimant       | "only whoever claimed a job can cancel it"
  not_released       | "that valve isn't one that this job has yet to open"
  not_stuck          | "that valve hasn't been reported stuck"
  feeds_bypass       | "the section feeds a connected bypass"
  feed_dry           | "the bypass's feed may be without water"
  has_bypass         | "a bypass to that building from that feed is already listed"
  too_many_bypasses  | "too many bypasses are listed"
  wrong_stage        | "the bypass isn't at the stage for this step"
  bypass_listed      | "a listed bypass's building or feed is missing"
}

// The valves that the jobs which pass the test hold.
pub fn Board.held_by(self, is_wanted: fn(Text, Job) -> Bool) -> Set<Text> {
  claim every valve: Text {
    result.has(valve) == any id, job in @jobs { is_wanted(id, job) and job.held.has(valve) }
  }

  var valves = Set<Text>()
  for id, job in @jobs {
    if is_wanted(id, job) { valves.add_all(job.held) }
  }

  valves
}

// All the valves that may be shut.
pub fn Board.held(self) -> Set<Text> {
  claim every valve: Text { result.has(valve) == @holds(valve) }

  @held_by((_, _) => true)
}

fn Board.held_only_by(self, id: Str) -> Set<Text> {
  claim every valve: Text { result.has(valve) == @is_held_only_by(id, valve) }

  @jobs[id].held.difference(@held_by((other_id, _) => other_id != id))
}

// The valves that the reopening jobs have yet to open.
fn Board.released(self) -> Set<Text> {
  claim every valve: Text { result.has(valve) == @is_released(valve) }

  @held_by((_, job) => job.stage is :reopening)
}

fn Board.known_shut(self) -> Set<Text> {
  claim every valve: Text { result.has(valve) == @is_known_shut(valve) }

  var valves = @left_shut
  for _, job in @jobs { valves.add_all(job.confirmed) }
  valves
}

pub fn Board.is_reopening(self, id: Str) -> Bool {
  @jobs.get(id) is some(job) and job.stage is :reopening
}

pub fn Board.job_on(self, pipe: Size) -> Text? {
  claim (result is none) == every _, job in @jobs { job.pipe != pipe }

  for id, job in @jobs {
    if job.pipe == pipe { return id }
  }

  none
}

// Returns a job that hasn't begun to reopen its valves.
fn Board.job_at_work(self, id: Str) -> Job {
  job = @jobs.get(id) else fail Refusal.job_over
  if job.stage is :reopening { fail Refusal.job_over }
  job
}

fn Board.has_yet_to_open(self, id: Str, valve: Str) -> Bool {
  @jobs.get(id) is some(job) and job.stage is :reopening and job.held.has(valve)
}
