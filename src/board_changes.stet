// What a step may change and what it leaves alone. Each of these compares a board with an earlier
// one.
part of board

// What most steps leave alone

// No job has been added, or moved to another pipe.
spec fn Board.has_only_jobs_of(self, earlier: Board) -> Bool {
  every id, job in @jobs { earlier.jobs.get(id) is some(was) and was.pipe == job.pipe }
}

// The same valves are stuck, left shut and passed on.
spec fn Board.has_same_marks_as(self, earlier: Board) -> Bool {
  identical(@stuck, earlier.stuck)
    and identical(@left_shut, earlier.left_shut)
    and identical(@passed_on, earlier.passed_on)
}

pub spec fn Board.confirms_no_more_than(self, earlier: Board) -> Bool {
  every id: Text {
    every valve: Text {
      if @has_confirmed(id, valve) { earlier.has_confirmed(id, valve) }
    }
  }
}

spec fn Board.digs_no_more_than(self, earlier: Board) -> Bool {
  every id: Text {
    if @is_digging(id) { earlier.is_digging(id) }
  }
}

pub spec fn Board.leaves_shut_only_what_was(self, earlier: Board) -> Bool {
  every valve in @left_shut { earlier.is_known_shut(valve) }
}

spec fn Board.forgets_only_stuck_valves_of(self, earlier: Board) -> Bool {
  every valve: Text {
    if earlier.is_known_shut(valve) { @is_known_shut(valve) or @stuck.has(valve) }
  }
}

// No job has been added, had a valve confirmed, been cleared, finished or let a valve go, and the
// bypasses are as they were.
spec fn Board.advances_no_job_since(self, earlier: Board) -> Bool {
  @holds_all_of(earlier)
    and identical(@bypasses, earlier.bypasses)
    and @confirms_no_more_than(earlier)
    and @digs_no_more_than(earlier)
    and @keeps_touches_of(earlier)
    and @keeps_turned_valves_of(earlier)
    and @has_only_jobs_of(earlier)
    and @keeps_cut_pipes_of(earlier)
    and @leaves_shut_only_what_was(earlier)
}

// A job's own steps

// The valve was on the job's boundary, and no other valve or job has gained a confirmation.
pub spec fn Board.is_a_confirmation(self, earlier: Board, id: Text, valve: Text) -> Bool {
  (earlier.jobs.get(id) is some(was) and was.boundary.has(valve)) and every other_id, job in @jobs {
    every other in job.confirmed {
      earlier.has_confirmed(other_id, other) or (other_id == id and other == valve)
    }
  }
}

// The job reopens as one that was cleared, unless other jobs have taken over all of its valves.
pub spec fn Board.is_a_finish(self, earlier: Board, id: Text) -> Bool {
  @holds_all_of(earlier)
    and if @jobs.get(id) is some(job) { job.stage is :reopening and job.was_cleared }
}

// No other valve has stopped counting as shut.
pub spec fn Board.is_an_opening(self, earlier: Board, valve: Text) -> Bool {
  every other: Text {
    if earlier.holds(other) { @holds(other) or other == valve }
  }
}

// Any valve that the job held may be turned.
spec fn Board.may_have_turned_valves_of(self, earlier: Board, id: Text) -> Bool {
  earlier.jobs.get(id) is some(was) and every valve in was.held { @may_be_turned(valve) }
}

// Nothing has changed, except that this job is gone.
spec fn Board.only_drops_job(self, earlier: Board, id: Text) -> Bool {
  identical(self, Board { ..earlier, jobs: @jobs }) and not @jobs.has(id) and every other_id: Text {
    if other_id != id { identical(@jobs.get(other_id), earlier.jobs.get(other_id)) }
  }
}

// Passing valves on

// Nothing has changed, except that this job's valves may have passed on to jobs that are at work.
// It still holds them too.
spec fn Board.only_passes_on_valves_of(self, earlier: Board, id: Text) -> Bool {
  @has_same_marks_as(earlier)
    and identical(@bypasses, earlier.bypasses)
    and earlier.jobs.get(id) is some(giver)
    and (every other_id, was in earlier.jobs {
      @jobs.get(other_id) is some(job) and job.differs_only_by_passing_from(was, giver)
    })
    and every other_id, job in @jobs {
      earlier.jobs.get(other_id) is some(was) and job.differs_only_by_passing_from(was, giver)
    }
}

spec fn Job.differs_only_by_passing_from(self, was: Job, giver: Job) -> Bool {
  identical(self, Job { ..was, held: @held })
    and (every valve in was.held { @held.has(valve) })
    and every valve in @held {
      was.held.has(valve) or (@stage is not :reopening and giver.held.has(valve))
    }
}

spec fn Board.keeps_trenches_dry_without(self, earlier: Board, network: Network, id: Text) -> Bool {
  every other_id, job in earlier.jobs {
    if other_id != id and @may_have_cut_pipe(other_id) and earlier.keeps_dry(network, job.pipe) {
      @keeps_dry_without(network, job.pipe, id)
    }
  }
}

// Nothing has changed, except that the valve is left shut, and has passed from this job to some
// that are at work. This job is gone if it had no other.
spec fn Board.only_passes_on_called_back(self, earlier: Board, id: Text, valve: Text) -> Bool {
  identical(@stuck, earlier.stuck)
    and identical(@bypasses, earlier.bypasses)
    and @holds(valve)
    and (every other: Text {
      @left_shut.has(other) == (earlier.left_shut.has(other) or other == valve)
        and @passed_on.has(other) == (earlier.passed_on.has(other) or other == valve)
    })
    and (every job_id, was in earlier.jobs {
      if @jobs.get(job_id) is some(job) {
        job.differs_only_by_passing(was, valve, job_id == id)
      } else {
        job_id == id and every other in was.held { other == valve }
      }
    })
    and every job_id, job in @jobs {
      earlier.jobs.get(job_id) is some(was)
        and job.differs_only_by_passing(was, valve, job_id == id)
    }
}

spec fn Job.differs_only_by_passing(self, was: Job, valve: Text, is_giver: Bool) -> Bool {
  identical(self, Job { ..was, held: @held })
    and (every other: Text {
      if other != valve { @held.has(other) == was.held.has(other) }
    })
    and if is_giver {
      not @held.has(valve)
    } else {
      @held.has(valve) == was.held.has(valve) or (@held.has(valve) and @stage is not :reopening)
    }
}

// Plans and repairs

// There's no new job, no boundary has gained a valve, and no other valve may be shut.
pub spec fn Board.plans_no_more_than(self, earlier: Board) -> Bool {
  opaque
  earlier.holds_all_of(self) and every id, job in @jobs {
    earlier.jobs.get(id) is some(was) and every valve in job.boundary { was.boundary.has(valve) }
  }
}

spec fn Board.plans_no_harm(self, earlier: Board, network: Network) -> Bool {
  @keeps_supply(network) or @plans_no_more_than(earlier)
}

// Whatever was in the way of a plan still is, and no other job has been halted.
pub spec fn Board.makes_no_room(self, earlier: Board) -> Bool {
  identical(@stuck, earlier.stuck)
    and @holds_all_of(earlier)
    and connects_no_more(@bypasses, earlier.bypasses)
    and (every valve: Text {
      if earlier.is_released(valve) { @is_released(valve) }
    })
    and every id, job in @jobs {
      if job.relies_on_any(@stuck) {
        earlier.jobs.get(id) is some(was) and was.pipe == job.pipe and was.relies_on_any(@stuck)
      }
    }
}

// Nothing has changed, except that jobs which are at work may have been planned again.
spec fn Board.only_replans(self, earlier: Board) -> Bool {
  @has_same_marks_as(earlier)
    and identical(@bypasses, earlier.bypasses)
    and (every id, was in earlier.jobs { @jobs.get(id) is some(job) and job.only_replans(was) })
    and every id, job in @jobs { earlier.jobs.get(id) is some(was) and job.only_replans(was) }
}

spec fn Job.only_replans(self, was: Job) -> Bool {
  identical(self, was) or (was.stage is not :reopening and @is_replanned(was))
}

spec fn Job.is_replanned(self, was: Job) -> Bool {
  identical(self, Job { ..was, stage: :closing, held: @held, boundary: @boundary })
    and every valve in was.held { @held.has(valve) }
}

// The jobs are as they were, except that halted ones may have gained valves and a new boundary.
spec fn Board.only_widens_halted_jobs_of(self, earlier: Board) -> Bool {
  (every id, was in earlier.jobs { @jobs.get(id) is some(job) and job.only_widens(was, @stuck) })
    and every id, job in @jobs {
      earlier.jobs.get(id) is some(was) and job.only_widens(was, @stuck)
    }
}

spec fn Job.only_widens(self, was: Job, stuck: Set<Text>) -> Bool {
  identical(self, was)
    or (was.relies_on_any(stuck) and @is_replanned(was) and not @relies_on_any(stuck))
}

// No other valve has lost its mark. The jobs are as they were, except that those which the repair
// itself left halted may have been widened.
pub spec fn Board.is_a_repair(self, earlier: Board, valve: Text) -> Bool {
  @only_widens_halted_jobs_of(earlier)
    and every other in earlier.stuck { @stuck.has(other) or other == valve }
}

// Bypasses

// Nothing has changed but this bypass.
spec fn Board.only_changes_bypass(self, earlier: Board, id: Text) -> Bool {
  identical(@jobs, earlier.jobs) and @has_same_marks_as(earlier) and every other_id: Text {
    if other_id != id { @bypasses.get(other_id) == earlier.bypasses.get(other_id) }
  }
}

// The bypass has gone from one stage to another, and is otherwise the same.
spec fn Board.moves_bypass(self, earlier: Board, id: Text, stage: bypass.Stage) -> Bool {
  earlier.bypasses.get(id) is some(was) and @bypasses.get(id) == Bypass { ..was, stage }
}
