// Stuck valves and their repairs, and the wider plans of the jobs that relied on them.
part of board

// What became of the job whose crew found a stuck valve. If its work was already over, the valve is
// just recorded.
pub type Fallback = widened | postponed(Obstacle) | halted(Obstacle) | recorded

// Every job that relied on the valve loses its clearance, and gets a wider plan if one is allowed.
// One that can't have it is halted, with its valves as they are. The reporting job is postponed
// instead, unless its pipe may be cut. The others never are, since their crews may be out shutting
// valves, and wouldn't know that those had been released.
pub fn Board.report_stuck(edit self, network: Network, id: Str, valve: Str) -> Fallback {
  claim if (old self).is_sound(network) { @is_sound(network) }
  claim @plans_no_harm(old self, network)
  claim if succeeds {
    @stuck.has(valve) and (old self).is_at_work(id) == (result is not :recorded)
  }

  claim if (old self).is_sound(network) {
    succeeds
      == (((old self).is_at_work(id) and (old @jobs)[id].boundary.has(valve))
        or (old self).has_yet_to_open(id, valve))
  }

  claim if fails and (old self).is_sound(network) { identical(self, old self) }
  claim if (old self).has_yet_to_open(id, valve) { identical(@jobs, old @jobs) }
  claim if succeeds { (result is :postponed(_) | :recorded) == not @is_at_work(id) }
  claim if succeeds and (old self).is_at_work(id) {
    not @is_untouched(id) and @may_have_turned_valves_of(old self, id)
  }

  claim @keeps_other_jobs_of(old self, id)
  claim if @is_at_work(id) { @keeps_job_of(old self, id) }
  claim @floods_no_trench(old self, network)

  // No job relies on a valve that's released.
  if @has_yet_to_open(id, valve) {
    @stuck.add(valve)
    return :recorded
  }

  if not @job_at_work(id).boundary.has(valve) { fail Refusal.not_on_boundary }
  @mark_touched(id)
  @mark_stuck(valve)
  prove @keeps_other_jobs_of(old self, id) and @keeps_job_of(old self, id)
  prove @plans_no_more_than(old self)
  spec marked = self
  found = @widen_around(network, id, valve)
  proof two_steps_plan_no_harm(old self, marked, self, network)
  prove @keeps_other_jobs_of(old self, id) and @keeps_job_of(old self, id)
  prove every other: Text {
    if @is_known_shut(other) { (old self).is_known_shut(other) }
  } by {
    knows_no_more(self, old self)
  }

  // Releasing comes last, or the released valves could stand in the way of the others' plans.
  obstacle = found else return :widened
  if @jobs[id].was_cleared { return :halted(obstacle) }
  spec replanned = self
  @postpone(network, id)
  proof replanning_floods_nothing(old self, replanned, self, network)
  :postponed(obstacle)
}

fn Board.mark_touched(edit self, id: Str) {
  claim every network: Network {
    if (old self).is_sound(network) { @is_sound(network) }
  }

  claim @has_same_marks_as(old self)
    and not @is_untouched(id)
    and @may_have_turned_valves_of(old self, id)
  claim every valve: Text { @is_known_shut(valve) == (old self).is_known_shut(valve) }
  claim every other_id: Text {
    @is_at_work(other_id) == (old self).is_at_work(other_id)
      and if @is_at_work(other_id) { @keeps_job_of(old self, other_id) }
  }

  @jobs[id].is_untouched = false
}

fn Board.mark_stuck(edit self, valve: Str) {
  claim every network: Network {
    if (old self).is_sound(network) { @is_sound(network) }
  }

  claim @stuck.has(valve) and @forgets_only_stuck_valves_of(old self)
  claim every id: Text {
    if (old self).is_at_work(id) { @keeps_job_of(old self, id) }
  }

  ids = @jobs.keys()
  for done, id in ids {
    invariant every network: Network {
      if (old self).is_sound(network) { @is_sound(network) }
    }

    invariant @advances_no_job_since(old self) and identical(@stuck, old @stuck)
    invariant every other: Text {
      if (old self).is_at_work(other) { @keeps_job_of(old self, other) }
    }

    invariant every other: Text { @jobs.has(other) == (old @jobs).has(other) }
    invariant every earlier in ids[..done] { not @has_confirmed(earlier, valve) }
    invariant every other: Text {
      if (old self).is_known_shut(other) { @is_known_shut(other) or other == valve }
    }

    @withdraw_confirmation(id, valve)
  }

  // No job counts on the valve any longer, so it can be marked.
  prove every _, job in @jobs { not job.confirmed.has(valve) }

  @left_shut.swap_remove(valve)
  @stuck.add(valve)
}

fn Board.withdraw_confirmation(edit self, id: Str, valve: Str) {
  claim every network: Network {
    if (old self).is_sound(network) { @is_sound(network) }
  }

  edit job = @jobs[id]
  job.confirmed.swap_remove(valve)
  if job.stage is :digging and job.boundary.has(valve) { job.stage = :closing }
}

// Widens the job, and then the others that relied on the valve. Returns what's in the job's own
// way.
fn Board.widen_around(edit self, network: Network, id: Str, valve: Str) -> Obstacle? {
  proved require @is_at_work(id)
  claim if (old self).is_sound(network) { succeeds and @is_sound(network) }
  claim @only_replans(old self)
  claim @plans_no_harm(old self, network)
  claim Board.survey.calls.size <= 1
  claim @forgets_only_stuck_valves_of(old self)
    and @keeps_other_jobs_of(old self, id)
    and @keeps_job_of(old self, id)

  var survey = @survey(network)
  found = @widen(edit survey, network, id)
  for other_id in @jobs.keys() {
    invariant survey.is_of(self, network) and @only_replans(old self)
    invariant if (old self).is_sound(network) { @is_sound(network) }
    invariant @plans_no_harm(old self, network)

    if other_id != id and @jobs[other_id].boundary.has(valve) {
      spec untried = self
      _ = @widen(edit survey, network, other_id)

      // A plan is checked beside those before it, and one that's refused changes nothing.
      proof two_steps_plan_no_harm(old self, untried, self, network)
    }
  }

  found
}

// Plans the job again around the stuck valves, or returns why it can't. It goes on holding the
// valves that are now inside its boundary, since they may be shut. The survey is kept up to
// date, since a new one for each of many jobs could take longer than a change may.
fn Board.widen(edit self, edit survey: Survey, network: Network, id: Str) -> Obstacle? {
  proved require survey.is_of(self, network)
  claim survey.is_of(self, network)
  claim @has_same_marks_as(old self)
  claim if fails or result is not none { identical(self, old self) }
  claim succeeds == (old self).is_at_work(id)
  claim if succeeds and result is not none { not @has_room_for(network, @jobs[id].pipe) }
  claim every other_id: Text {
    if other_id != id { identical(@jobs.get(other_id), (old @jobs).get(other_id)) }
  }

  claim if succeeds and result is none {
    @jobs.get(id) is some(job)
      and job.is_replanned((old @jobs)[id])
      and not job.relies_on_any(@stuck)
  }

  claim if (old self).is_sound(network) { @is_sound(network) }
  claim @plans_no_harm(old self, network)

  job = @job_at_work(id)
  boundary = @plan(survey, network, job.pipe) catch obstacle { return obstacle }
  survey.held.add_all(boundary)
  @jobs[id] = Job { ..job, stage: :closing, held: job.held.union(boundary), boundary }
  proof widening_is_sound(self, old self, network, id)
  none
}

fn Board.is_halted(self, job: Job) -> Bool {
  claim result == job.relies_on_any(@stuck)

  job.stage is :closing and job.boundary.has_any(@stuck)
}

// Gives each halted job its wider plan, if that's allowed now. Those whose pipe may be cut go
// first, and ids sort in the order of their claims. A plan never makes room, so one round is
// enough.
pub fn Board.widen_halted(edit self, network: Network) {
  claim if (old self).is_sound(network) { @is_sound(network) }
  claim succeeds and @only_widens_halted_jobs_of(old self)
  claim @plans_no_harm(old self, network)
  claim @keeps_no_job_waiting(network)
  claim Board.survey.calls.size <= 1
  claim every valve: Text { @is_known_shut(valve) == (old self).is_known_shut(valve) }
  claim every id: Text {
    @is_at_work(id) == (old self).is_at_work(id)
      and if @is_at_work(id) { @keeps_job_of(old self, id) }
  }

  claim @has_same_marks_as(old self)

  if not @jobs.any((_, job) => @is_halted(job)) { return }
  var survey = @survey(network)
  ids = @jobs.keys().sorted_by(id => (not @jobs[id].was_cleared, id[..]))
  for done, id in ids {
    invariant every earlier in ids[..done] {
      if @jobs.get(earlier) is some(job) and job.relies_on_any(@stuck) {
        not @has_room_for(network, job.pipe)
      }
    }

    invariant @makes_no_room(old self)
    invariant survey.is_of(self, network) and @only_widens_halted_jobs_of(old self)
    invariant @has_same_marks_as(old self)
    invariant if (old self).is_sound(network) { @is_sound(network) }
    invariant @plans_no_harm(old self, network)

    if not @is_halted(@jobs[id]) { continue }
    spec untried = self
    _ = @widen(edit survey, network, id)
    proof room_only_shrinks(self, untried, network)

    // A plan is checked beside those before it, and one that's refused changes nothing.
    proof two_steps_plan_no_harm(old self, untried, self, network)
  }

  prove every id, _ in @jobs { ids.has(id) }
}

// Plans that were widened stay so. A halted job can go on, once its crew confirms the valve shut.
pub fn Board.mark_repaired(edit self, valve: Str) {
  claim every network: Network {
    if (old self).is_sound(network) { @is_sound(network) }
  }

  claim succeeds == (old @stuck).has(valve)
  claim every other: Text {
    @stuck.has(other) == ((old @stuck).has(other) and other != valve)
  }

  if not @stuck.swap_remove(valve) { fail Refusal.not_stuck }
}
