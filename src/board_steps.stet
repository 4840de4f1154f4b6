// The steps that take a job from its first valve to its last.
part of board

// Each crew confirms a valve for itself, even if another has already shut it.
pub fn Board.confirm_shut(edit self, id: Str, valve: Str) {
  claim every network: Network {
    if (old self).is_sound(network) { @is_sound(network) }
  }

  claim every job_id: Text {
    every other: Text {
      @has_confirmed(job_id, other)
        == ((old self).has_confirmed(job_id, other)
          or (succeeds and job_id == id and other == valve))
    }
  }

  claim succeeds
    == ((old self).is_at_work(id)
      and (old @jobs)[id].boundary.has(valve)
      and not (old @stuck).has(valve))

  var job = @job_at_work(id)
  if not job.boundary.has(valve) { fail Refusal.not_on_boundary }
  if @stuck.has(valve) { fail Refusal.valve_stuck }
  job.confirmed.add(valve)
  job.is_untouched = false
  @jobs[id] = job
}

pub fn Board.clear_to_dig(edit self, id: Str) {
  claim every network: Network {
    if (old self).is_sound(network) { @is_sound(network) }
  }

  claim succeeds
    == ((old self).is_at_work(id)
      and every valve in (old @jobs)[id].boundary { (old self).has_confirmed(id, valve) })
  claim if succeeds { @is_digging(id) and @may_have_cut_pipe(id) }

  var job = @job_at_work(id)
  if not job.confirmed.has_all(job.boundary) { fail Refusal.valves_unconfirmed }
  job.stage = :digging
  job.was_cleared = true
  job.is_untouched = false
  @jobs[id] = job
}

// The crew says that the pipe is whole again, and ready for water.
pub fn Board.finish(edit self, network: Network, id: Str) {
  claim if (old self).is_sound(network) { @is_sound(network) }
  claim @floods_no_trench(old self, network)
  claim @keeps_other_jobs_of(old self, id)
  claim succeeds == (old self).may_have_cut_pipe(id)
  claim if succeeds {
    not @is_at_work(id) and @may_have_turned_valves_of(old self, id)
  }

  if not @job_at_work(id).was_cleared { fail Refusal.never_cleared }
  @end_work(network, id)
}

// Gives up a job whose pipe hasn't been touched.
pub fn Board.postpone(edit self, network: Network, id: Str) {
  claim if (old self).is_sound(network) { @is_sound(network) }
  claim @floods_no_trench(old self, network)
  claim @keeps_other_jobs_of(old self, id)
  claim succeeds == ((old self).is_at_work(id) and not (old self).may_have_cut_pipe(id))
  claim if succeeds {
    not @is_at_work(id) and @may_have_turned_valves_of(old self, id)
  }

  if @job_at_work(id).was_cleared { fail Refusal.was_cleared }
  @end_work(network, id)
}

// Releases the job's valves, except for those that another job needs.
fn Board.end_work(edit self, network: Network, id: Str) {
  proved require @is_at_work(id)
  claim if (old self).is_sound(network) { @is_sound(network) }
  claim @floods_no_trench(old self, network)
  claim @keeps_other_jobs_of(old self, id)
  claim succeeds and not @is_at_work(id) and @may_have_turned_valves_of(old self, id)

  @pass_on_to_trenches(network, id)
  spec passed = self
  prove @keeps_job_of(old self, id)
    and @keeps_other_jobs_of(old self, id)
    and @advances_no_job_since(old self)
  prove every valve: Text { @is_known_shut(valve) == (old self).is_known_shut(valve) }
  @release(id)
  prove @may_have_turned_valves_of(passed, id) and @leaves_shut_only_what_was(passed)
  proof releasing_floods_nothing(old self, passed, self, network, id)
}

// Once a valve has stuck, another job's cut pipe may be dry only because of valves that this job is
// about to release. Those pass on to that job.
fn Board.pass_on_to_trenches(edit self, network: Network, id: Str) {
  proved require @is_at_work(id)
  claim @only_passes_on_valves_of(old self, id)
  claim if (old self).is_sound(network) { @is_sound(network) } by {
    passing_on_is_sound(self, old self, network)
  }

  claim @keeps_trenches_dry_without(old self, network, id)

  (shut, freed) = (@known_shut(), @held_only_by(id))
  ids = @jobs.keys()
  for done, other_id in ids {
    invariant @only_passes_on_valves_of(old self, id)
    invariant every earlier in ids[..done] {
      if earlier != id and @may_have_cut_pipe(earlier) {
        network.layout.stays_dry(shut, freed, @jobs[earlier].held, @jobs[earlier].pipe)
      }
    }

    edit other = @jobs[other_id]
    if other_id != id and other.pipe_may_be_cut() {
      other.held.add_all(network.layout.needed_to_stay_dry(shut, freed, other.pipe))
    }
  }

  prove every other_id, job in old @jobs {
    if other_id != id and @may_have_cut_pipe(other_id) and (old self).keeps_dry(network, job.pipe) {
      @keeps_dry_without(network, job.pipe, id)
    }
  } by {
    prove network.layout.is_cut_off(shut, job.pipe) by {
      known_valves_keep_dry(old self, network, shut, job.pipe)
    }

    prove network.layout.stays_dry(shut, freed, @jobs[other_id].held, job.pipe)
    prove every valve in shut {
      if @jobs[other_id].held.has(valve) or not freed.has(valve) { @stays_shut_without(id, valve) }
    }
  }
}

// Tells the crew to open the valves that no other job holds. The rest pass to the jobs that do. An
// unconfirmed valve has to be opened too, since the crew may have shut it and not said so.
fn Board.release(edit self, id: Str) {
  claim every network: Network {
    if (old self).is_sound(network) { @is_sound(network) }
  }

  claim @keeps_other_jobs_of(old self, id)
  claim every valve: Text {
    if (old self).stays_shut_without(id, valve) { @is_known_shut(valve) }
  }

  claim succeeds == (old self).is_at_work(id) and not @is_at_work(id)
  claim if succeeds { @may_have_turned_valves_of(old self, id) }

  job = @job_at_work(id)
  held = @held_only_by(id)
  @left_shut = @left_shut.union(job.confirmed).difference(held)
  @passed_on = @passed_on.union(job.held).difference(held)
  if held.is_empty() {
    @jobs.swap_remove(id)
  } else {
    @jobs[id] = Job {
      ..job,
      stage: :reopening,
      held,
      boundary: Set(),
      confirmed: Set(),
      is_untouched: false,
    }
  }

  prove every valve: Text { @holds(valve) == (old self).holds(valve) }
  prove every valve: Text {
    @is_released(valve) == ((old self).is_released(valve) or (old self).is_held_only_by(id, valve))
  }

  prove @may_have_turned_valves_of(old self, id)
  prove @keeps_turned_valves_of(old self)
  prove if (old self).digs_only_when_shut() and (old self).knows_what_was_touched() {
    @knows_what_was_touched()
  }
}

// The job ends with its last valve.
pub fn Board.confirm_open(edit self, id: Str, valve: Str) {
  claim every network: Network {
    if (old self).is_sound(network) { @is_sound(network) }
  }

  claim succeeds
    == ((old @jobs).get(id) is some(job) and job.stage is :reopening and job.held.has(valve))
  claim if succeeds { (old self).is_released(valve) }
  claim every other_id, job in old @jobs {
    if other_id != id {
      every other in job.held { @holds(other) }
    }
  }

  claim every other_id: Text {
    if other_id != id or (old self).is_at_work(id) {
      identical(@jobs.get(other_id), (old @jobs).get(other_id))
    }
  }

  claim every network: Network {
    if (old self).is_sound(network) {
      every other: Text { @is_known_shut(other) == (old self).is_known_shut(other) }
    }
  }

  claim if succeeds and @jobs.get(id) is some(job) { not job.held.has(valve) }
  claim every other: Text {
    if (old self).holds(other) { @holds(other) or (succeeds and other == valve) }
  }

  claim every other: Text {
    if (old self).may_be_turned(other) { @may_be_turned(other) or (succeeds and other == valve) }
  }

  if not @has_yet_to_open(id, valve) { fail Refusal.not_released }
  edit job = @jobs[id]
  job.held.swap_remove(valve)
  if job.held.is_empty() { @jobs.swap_remove(id) }
}

// The crew says that it has turned no valve, so the job ends with none to open. That says nothing
// of a valve that another job passed on, so some job has to go on holding each of those.
pub fn Board.cancel(edit self, id: Str) {
  claim every network: Network {
    if (old self).is_sound(network) { @is_sound(network) }
  }

  claim every valve: Text {
    if (old self).knows_what_was_touched() {
      @is_known_shut(valve) == (old self).is_known_shut(valve)
    }
  }

  claim succeeds
    == ((old self).is_untouched(id)
      and (old self).is_at_work(id)
      and not (old self).may_have_cut_pipe(id)
      and every valve in old @passed_on { not (old self).is_held_only_by(id, valve) })
  claim if succeeds { @only_drops_job(old self, id) } else { identical(self, old self) }
  claim every other_id, job in old @jobs {
    every valve in job.held {
      @holds(valve) or (other_id == id and not (old self).may_be_turned(valve))
    }
  }

  job = @jobs.get(id) else fail Refusal.cannot_cancel
  if job.stage is :reopening or job.was_cleared { fail Refusal.cannot_cancel }
  if not job.is_untouched or @held_only_by(id).has_any(@passed_on) { fail Refusal.cannot_cancel }
  @jobs.swap_remove(id)
}
