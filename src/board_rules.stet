// The rules in NOTES.md, as statements about a board.
part of board

// What holds of every board. That leaves out `keeps_supply`, which a bypass's failure can break.
pub spec fn Board.is_sound(self, network: Network) -> Bool {
  @isolates_every_job(network)
    and @digs_only_when_shut()
    and @keeps_jobs_apart()
    and @needs_nothing_to_reopen()
    and @holds_what_was_left_shut()
    and @knows_every_feed(network)
    and @spares_every_feed(network)
    and @knows_what_was_touched()
}

pub spec fn Board.holds(self, valve: Text) -> Bool {
  any _, job in @jobs { job.held.has(valve) }
}

// Rules 1, 2 and 12. Whichever of the held valves are really shut, nobody is harmed.
pub spec fn Board.keeps_supply(self, network: Network) -> Bool {
  @keeps_supply_with(network, @bypasses)
}

spec fn Board.keeps_supply_with(self, network: Network, bypasses: Bypasses) -> Bool {
  every shut: Set<Text> {
    if every valve in shut { @holds(valve) } { supply.is_harmless(network, bypasses, shut) }
  }
}

// There's no new job, no boundary has gained a valve, and no other valve may be shut.
pub spec fn Board.plans_no_more_than(self, earlier: Board) -> Bool {
  opaque
  earlier.holds_all_of(self) and every id, job in @jobs {
    earlier.jobs.get(id) is some(was) and every valve in job.boundary { was.boundary.has(valve) }
  }
}

spec fn Board.plans_no_harm(self, earlier: Board, network: Network) -> Bool {
  @keeps_supply(network) or @plans_no_more_than(earlier)
}

spec fn Board.knows_every_feed(self, network: Network) -> Bool {
  every _, bypass in @bypasses { network.pipe_parts.has(bypass.feed) }
}

// Rule 14. Only a job that's at work can be cleared to dig.
spec fn Board.spares_every_feed(self, network: Network) -> Bool {
  every _, job in @jobs {
    if job.stage is not :reopening { not @is_a_feed(network, job.pipe) }
  }
}

spec fn Board.is_a_feed(self, network: Network, pipe: Size) -> Bool {
  any _, bypass in @bypasses {
    bypass.stage is :connected and network.layout.pipes.get(pipe) == bypass.feed
  }
}

// The feed has water, whichever of the held valves are really shut.
pub spec fn Board.leaves_water_in(self, network: Network, feed: Text) -> Bool {
  network.pipe_parts.get(feed) is some(part) and every shut: Set<Text> {
    if every valve in shut { @holds(valve) } { not network.layout.is_cut_off(shut, part) }
  }
}

// The same valves are stuck, left shut and passed on.
spec fn Board.has_same_marks_as(self, earlier: Board) -> Bool {
  identical(@stuck, earlier.stuck)
    and identical(@left_shut, earlier.left_shut)
    and identical(@passed_on, earlier.passed_on)
}

// Nothing has changed but this bypass.
spec fn Board.only_changes_bypass(self, earlier: Board, id: Text) -> Bool {
  identical(@jobs, earlier.jobs) and @has_same_marks_as(earlier) and every other_id: Text {
    if other_id != id { @bypasses.get(other_id) == earlier.bypasses.get(other_id) }
  }
}

// The bypass has gone from one stage to another, and is otherwise the same.
spec fn Board.moves_bypass(self, earlier: Board, id: Text, stage: bypass.Stage) -> Bool {
  earlier.bypasses.get(id) is some(was) and @bypasses.get(id) == Bypass { ..was, stage }
}

// Until a job reopens, it holds valves that isolate its pipe.
spec fn Board.isolates_every_job(self, network: Network) -> Bool {
  every _, job in @jobs {
    if job.stage is not :reopening {
      network.layout.is_cut_off(job.boundary, job.pipe)
        and every valve in job.boundary { job.held.has(valve) }
    }
  }
}

// A job that's reopening has no valves left to shut, and counts on none being shut.
spec fn Board.needs_nothing_to_reopen(self) -> Bool {
  every _, job in @jobs {
    if job.stage is :reopening { job.boundary.is_empty() and job.confirmed.is_empty() }
  }
}

// Rule 3. A valve never counts as confirmed if it's stuck, or if the job has let go of it, since
// another crew could then have opened it.
spec fn Board.digs_only_when_shut(self) -> Bool {
  every _, job in @jobs {
    (every valve in job.confirmed { job.held.has(valve) and not @stuck.has(valve) })
      and (job.stage is not :digging
        or (job.was_cleared and every valve in job.boundary { job.confirmed.has(valve) }))
  }
}

pub spec fn Board.has_confirmed(self, id: Text, valve: Text) -> Bool {
  @jobs.get(id) is some(job) and job.confirmed.has(valve)
}

pub spec fn Board.confirms_no_more_than(self, earlier: Board) -> Bool {
  every id: Text {
    every valve: Text {
      if @has_confirmed(id, valve) { earlier.has_confirmed(id, valve) }
    }
  }
}

// Rules 4 and 6. No other job holds a valve that's being opened, or has the same pipe.
spec fn Board.keeps_jobs_apart(self) -> Bool {
  every id, job in @jobs {
    every other_id, other in @jobs {
      if id != other_id {
        job.pipe != other.pipe
          and (job.stage is not :reopening or every valve in job.held { not other.held.has(valve) })
      }
    }
  }
}

// Rule 5, for every step but a confirmed opening or a cancellation.
pub spec fn Board.holds_all_of(self, earlier: Board) -> Bool {
  every valve: Text {
    if earlier.holds(valve) { @holds(valve) }
  }
}

pub spec fn Board.is_untouched(self, id: Text) -> Bool {
  @jobs.get(id) is some(job) and job.is_untouched
}

// Cancelling its jobs wouldn't show that the valve is open.
pub spec fn Board.may_be_turned(self, valve: Text) -> Bool {
  @passed_on.has(valve) or any _, job in @jobs { not job.is_untouched and job.held.has(valve) }
}

// Rule 15, and what rule 5 needs of a cancellation.
spec fn Board.knows_what_was_touched(self) -> Bool {
  (every _, job in @jobs {
    if job.is_untouched {
      job.stage is :closing and not job.was_cleared and job.confirmed.is_empty()
    }
  }) and every valve in @left_shut { @may_be_turned(valve) }
}

// A job never goes back to being untouched.
pub spec fn Board.keeps_touches_of(self, earlier: Board) -> Bool {
  every id, was in earlier.jobs {
    if @is_untouched(id) { was.is_untouched }
  }
}

pub spec fn Board.keeps_turned_valves_of(self, earlier: Board) -> Bool {
  every valve: Text {
    if earlier.may_be_turned(valve) { @may_be_turned(valve) }
  }
}

// Any valve that the job held may be turned.
spec fn Board.doubts_valves_of(self, earlier: Board, id: Text) -> Bool {
  earlier.jobs.get(id) is some(was) and every valve in was.held { @may_be_turned(valve) }
}

// Nothing has changed, except that this job is gone.
spec fn Board.only_drops_job(self, earlier: Board, id: Text) -> Bool {
  identical(self, Board { ..earlier, jobs: @jobs }) and not @jobs.has(id) and every other_id: Text {
    if other_id != id { identical(@jobs.get(other_id), earlier.jobs.get(other_id)) }
  }
}

// The harm that a postponement could do. A job whose pipe may be cut doesn't begin to reopen.
spec fn Board.keeps_cut_pipes_of(self, earlier: Board) -> Bool {
  every id: Text {
    if earlier.may_have_cut_pipe(id) { @keeps_cut_pipe_of(earlier, id) }
  }
}

pub spec fn Board.keeps_cut_pipe_of(self, earlier: Board, id: Text) -> Bool {
  @may_have_cut_pipe(id) and @keeps_job_of(earlier, id)
}

// Only a job's own step can end its work, since its crew may be out shutting valves.
pub spec fn Board.keeps_other_jobs_of(self, earlier: Board, id: Text) -> Bool {
  every other_id: Text {
    if other_id != id and earlier.is_at_work(other_id) { @keeps_job_of(earlier, other_id) }
  }
}

pub spec fn Board.is_at_work(self, id: Text) -> Bool {
  @jobs.get(id) is some(job) and job.stage is not :reopening
}

// The job is still at work on the same pipe, and has let go of none of its valves.
pub spec fn Board.keeps_job_of(self, earlier: Board, id: Text) -> Bool {
  earlier.jobs.get(id) is some(was)
    and @jobs.get(id) is some(job)
    and job.stage is not :reopening
    and job.pipe == was.pipe
    and every valve in was.held { job.held.has(valve) }
}

pub spec fn Board.may_have_cut_pipe(self, id: Text) -> Bool {
  @jobs.get(id) is some(job) and job.was_cleared and job.stage is not :reopening
}

// Rule 7, for every step but a repair.
spec fn Board.keeps_stuck_marks_of(self, earlier: Board) -> Bool {
  every valve in earlier.stuck { @stuck.has(valve) }
}

spec fn Board.is_known_shut(self, valve: Text) -> Bool {
  @left_shut.has(valve) or any _, job in @jobs { job.confirmed.has(valve) }
}

// Like a confirmed valve, one that was left shut stops counting once it's stuck or released.
spec fn Board.holds_what_was_left_shut(self) -> Bool {
  every valve in @left_shut {
    @holds(valve) and not @is_released(valve) and not @stuck.has(valve)
  }
}

pub spec fn Board.leaves_shut_only_what_was(self, earlier: Board) -> Bool {
  every valve in @left_shut { earlier.is_known_shut(valve) }
}

// Rule 8. If shut valves kept the water from a cut pipe, and none of them has stuck since, then
// shut valves still do. They needn't be its own job's.
pub spec fn Board.floods_no_trench(self, earlier: Board, network: Network) -> Bool {
  every id, job in earlier.jobs {
    every shut: Set<Text> {
      if @may_have_cut_pipe(id)
          and network.layout.is_cut_off(shut, job.pipe)
          and every valve in shut { earlier.is_known_shut(valve) and not @stuck.has(valve) } {
        @keeps_dry(network, job.pipe)
      }
    }
  }
}

spec fn Board.keeps_dry(self, network: Network, pipe: Size) -> Bool {
  any shut: Set<Text> {
    network.layout.is_cut_off(shut, pipe) and every valve in shut { @is_known_shut(valve) }
  }
}

// Rule 17's count of the shut valves.
pub spec fn Board.count_as_shut(self, valves: Set<Text>) -> Bool {
  every valve: Text {
    valves.has(valve) == ((@is_known_shut(valve) or @is_released(valve)) and not @stuck.has(valve))
  }
}

// The job's cut pipe is dry by that count, but wouldn't be with the released valves open, and this
// is one of those that are nearest to it.
spec fn Board.is_called_back_by(self, network: Network, id: Text, valve: Text) -> Bool {
  @may_have_cut_pipe(id)
    and @jobs.get(id) is some(job)
    and @is_released(valve)
    and @depends_on(network, job.pipe, valve)
}

spec fn Board.depends_on(self, network: Network, pipe: Size, valve: Text) -> Bool {
  opaque
  not @keeps_dry(network, pipe) and any shut: Set<Text> {
    @count_as_shut(shut)
      and network.layout.is_cut_off(shut, pipe)
      and network.layout.is_nearest(shut, pipe, valve)
  }
}

// Rule 17. Of the released valves, a cut pipe only needs those that are called back.
pub proof fn calling_back_is_enough(
  board: Board,
  network: Network,
  shut: Set<Text>,
  left: Set<Text>,
  id: Text,
) {
  require board.is_sound(network) and board.count_as_shut(shut) and board.may_have_cut_pipe(id)
  require network.layout.is_cut_off(shut, board.jobs[id].pipe)
  require every valve in shut {
    left.has(valve) or (board.is_released(valve) and not board.is_called_back(network, valve))
  }

  claim network.layout.is_cut_off(left, board.jobs[id].pipe)

  pipe = board.jobs[id].pipe
  if board.keeps_dry(network, pipe) {
    prove every valve: Text {
      if board.is_known_shut(valve) { not board.is_released(valve) and not board.stuck.has(valve) }
    }

    prove every valve: Text {
      if board.is_known_shut(valve) { left.has(valve) }
    }
  } else {
    layout.nearest_valves_are_enough(network.layout, shut, left, pipe)
  }
}

pub spec fn Board.is_called_back(self, network: Network, valve: Text) -> Bool {
  any id, _ in @jobs { @is_called_back_by(network, id, valve) }
}

// Nothing has changed, except that the valve is left shut, and has passed from this job to some
// that are at work. This job is gone if it had no other.
spec fn Board.only_passes_on(self, earlier: Board, id: Text, valve: Text) -> Bool {
  identical(@stuck, earlier.stuck)
    and identical(@bypasses, earlier.bypasses)
    and @holds(valve)
    and (every other: Text {
      @left_shut.has(other) == (earlier.left_shut.has(other) or other == valve)
        and @passed_on.has(other) == (earlier.passed_on.has(other) or other == valve)
    })
    and (every job_id, was in earlier.jobs {
      if @jobs.get(job_id) is some(job) {
        job.only_trades(was, valve, job_id == id)
      } else {
        job_id == id and every other in was.held { other == valve }
      }
    })
    and every job_id, job in @jobs {
      earlier.jobs.get(job_id) is some(was) and job.only_trades(was, valve, job_id == id)
    }
}

spec fn Job.only_trades(self, was: Job, valve: Text, is_giver: Bool) -> Bool {
  identical(self, Job { ..was, held: @held })
    and (every other: Text {
      if other != valve { @held.has(other) == was.held.has(other) }
    })
    and if is_giver {
      not @held.has(valve)
    } else {
      @held.has(valve) == was.held.has(valve) or (@held.has(valve) and @stage is not :reopening)
    }
}

spec fn Board.keeps_trenches_dry_without(self, earlier: Board, network: Network, id: Text) -> Bool {
  every other_id, job in earlier.jobs {
    if other_id != id and @may_have_cut_pipe(other_id) and earlier.keeps_dry(network, job.pipe) {
      @keeps_dry_without(network, job.pipe, id)
    }
  }
}

spec fn Board.keeps_dry_without(self, network: Network, pipe: Size, id: Text) -> Bool {
  any shut: Set<Text> {
    network.layout.is_cut_off(shut, pipe) and every valve in shut { @stays_shut_without(id, valve) }
  }
}

spec fn Board.stays_shut_without(self, id: Text, valve: Text) -> Bool {
  @is_known_shut(valve) and not @is_held_only_by(id, valve)
}

spec fn Board.is_held_only_by(self, id: Text, valve: Text) -> Bool {
  (@jobs.get(id) is some(job) and job.held.has(valve))
    and every other_id, other in @jobs { other_id == id or not other.held.has(valve) }
}

spec fn Board.forgets_only_stuck_valves_of(self, earlier: Board) -> Bool {
  every valve: Text {
    if earlier.is_known_shut(valve) { @is_known_shut(valve) or @stuck.has(valve) }
  }
}

// Nothing has changed, except that jobs which are at work may have come to hold this job's valves.
spec fn Board.only_shares_valves_of(self, earlier: Board, id: Text) -> Bool {
  @has_same_marks_as(earlier)
    and identical(@bypasses, earlier.bypasses)
    and earlier.jobs.get(id) is some(giver)
    and (every other_id, was in earlier.jobs {
      @jobs.get(other_id) is some(job) and job.only_gains_from(was, giver)
    })
    and every other_id, job in @jobs {
      earlier.jobs.get(other_id) is some(was) and job.only_gains_from(was, giver)
    }
}

spec fn Job.only_gains_from(self, was: Job, giver: Job) -> Bool {
  identical(self, Job { ..was, held: @held })
    and (every valve in was.held { @held.has(valve) })
    and every valve in @held {
      was.held.has(valve) or (@stage is not :reopening and giver.held.has(valve))
    }
}

// No job has been added, or moved to another pipe.
spec fn Board.has_only_jobs_of(self, earlier: Board) -> Bool {
  every id, job in @jobs { earlier.jobs.get(id) is some(was) and was.pipe == job.pipe }
}

pub spec fn Board.is_digging(self, id: Text) -> Bool {
  @jobs.get(id) is some(job) and job.stage is :digging
}

spec fn Board.digs_no_more_than(self, earlier: Board) -> Bool {
  every id: Text {
    if @is_digging(id) { earlier.is_digging(id) }
  }
}

// The valve was on the job's boundary, and no other valve or job has gained a confirmation.
pub spec fn Board.is_a_confirmation(self, earlier: Board, id: Text, valve: Text) -> Bool {
  (earlier.jobs.get(id) is some(was) and was.boundary.has(valve)) and every other_id, job in @jobs {
    every other in job.confirmed {
      earlier.has_confirmed(other_id, other) or (other_id == id and other == valve)
    }
  }
}

// The job reopens as one that was cleared, unless other jobs have taken over all of its valves.
pub spec fn Board.is_a_finish(self, earlier: Board, id: Text) -> Bool {
  @holds_all_of(earlier)
    and if @jobs.get(id) is some(job) { job.stage is :reopening and job.was_cleared }
}

// No other valve has stopped counting as shut.
pub spec fn Board.is_an_opening(self, earlier: Board, valve: Text) -> Bool {
  every other: Text {
    if earlier.holds(other) { @holds(other) or other == valve }
  }
}

// No other valve has lost its mark. The jobs are as they were, except that those which the repair
// itself left halted may have been widened.
pub spec fn Board.is_a_repair(self, earlier: Board, valve: Text) -> Bool {
  @only_widens_halted_jobs_of(earlier)
    and every other in earlier.stuck { @stuck.has(other) or other == valve }
}

// What it means to be halted.
spec fn Job.relies_on_any(self, stuck: Set<Text>) -> Bool {
  @stage is :closing and any valve in @boundary { stuck.has(valve) }
}

// The jobs are as they were, except that halted ones may have gained valves and a new boundary.
spec fn Board.only_widens_halted_jobs_of(self, earlier: Board) -> Bool {
  (every id, was in earlier.jobs { @jobs.get(id) is some(job) and job.only_widens(was, @stuck) })
    and every id, job in @jobs {
      earlier.jobs.get(id) is some(was) and job.only_widens(was, @stuck)
    }
}

spec fn Job.only_widens(self, was: Job, stuck: Set<Text>) -> Bool {
  identical(self, was)
    or (was.relies_on_any(stuck) and @is_replanned(was) and not @relies_on_any(stuck))
}

spec fn Job.is_replanned(self, was: Job) -> Bool {
  identical(self, Job { ..was, stage: :closing, held: @held, boundary: @boundary })
    and every valve in was.held { @held.has(valve) }
}

// Nothing has changed, except that jobs which are at work may have been planned again.
spec fn Board.only_replans(self, earlier: Board) -> Bool {
  @has_same_marks_as(earlier)
    and identical(@bypasses, earlier.bypasses)
    and (every id, was in earlier.jobs { @jobs.get(id) is some(job) and job.only_replans(was) })
    and every id, job in @jobs { earlier.jobs.get(id) is some(was) and job.only_replans(was) }
}

spec fn Job.only_replans(self, was: Job) -> Bool {
  identical(self, was) or (was.stage is not :reopening and @is_replanned(was))
}

// What holds across most steps.
spec fn Board.follows(self, earlier: Board) -> Bool {
  @holds_all_of(earlier)
    and identical(@bypasses, earlier.bypasses)
    and @confirms_no_more_than(earlier)
    and @digs_no_more_than(earlier)
    and @keeps_touches_of(earlier)
    and @keeps_turned_valves_of(earlier)
    and @has_only_jobs_of(earlier)
    and @keeps_cut_pipes_of(earlier)
    and @leaves_shut_only_what_was(earlier)
}

spec fn Survey.has_room_for(self, network: Network, valves: Set<Text>) -> Bool {
  (every valve in valves { not @released.has(valve) }) and every shut: Set<Text> {
    if every valve in shut { @held.has(valve) or valves.has(valve) } {
      supply.is_harmless(network, @bypasses, shut)
    }
  }
}

spec fn Survey.is_of(self, board: Board, network: Network) -> Bool {
  identical(@bypasses, board.bypasses)
    and board.are_working(network, @working)
    and every valve: Text {
      @held.has(valve) == board.holds(valve) and @released.has(valve) == board.is_released(valve)
    }
}

// These are the nearest valves to the pipe that aren't stuck, and they isolate it.
spec fn Board.is_plan_for(self, network: Network, pipe: Size, valves: Set<Text>) -> Bool {
  network.layout.is_cut_off(valves, pipe) and any working: Set<Text> {
    @are_working(network, working)
      and (every valve in valves { working.has(valve) })
      and every valve: Text {
        valves.has(valve) == network.layout.is_nearest(working, pipe, valve)
      }
  }
}

spec fn Board.are_working(self, network: Network, valves: Set<Text>) -> Bool {
  every valve: Text {
    valves.has(valve) == (network.valves.has(valve) and not @stuck.has(valve))
  }
}

spec fn Board.allows(self, network: Network, valves: Set<Text>) -> Bool {
  valves.size <= max_boundary_valves and @may_also_shut(network, valves)
}

spec fn Board.has_room_for(self, network: Network, pipe: Size) -> Bool {
  any valves: Set<Text> {
    @is_plan_for(network, pipe, valves) and @allows(network, valves)
  }
}

// Rule 9. No job that's halted could have its wider plan.
pub spec fn Board.keeps_no_job_waiting(self, network: Network) -> Bool {
  every _, job in @jobs {
    if job.relies_on_any(@stuck) { not @has_room_for(network, job.pipe) }
  }
}

// Whatever was in the way of a plan still is, and no other job has been halted.
pub spec fn Board.makes_no_room(self, earlier: Board) -> Bool {
  identical(@stuck, earlier.stuck)
    and @holds_all_of(earlier)
    and connects_no_more(@bypasses, earlier.bypasses)
    and (every valve: Text {
      if earlier.is_released(valve) { @is_released(valve) }
    })
    and every id, job in @jobs {
      if job.relies_on_any(@stuck) {
        earlier.jobs.get(id) is some(was) and was.pipe == job.pipe and was.relies_on_any(@stuck)
      }
    }
}

// What a new plan has to meet.
spec fn Board.may_also_shut(self, network: Network, valves: Set<Text>) -> Bool {
  (every _, job in @jobs {
    if job.stage is :reopening {
      every valve in valves { not job.held.has(valve) }
    }
  })
    and every shut: Set<Text> {
      if every valve in shut { @holds(valve) or valves.has(valve) } {
        supply.is_harmless(network, @bypasses, shut)
      }
    }
}

// The harm that rules 3 and 4 are for. Suppose that the only valves which are really shut are those
// that someone has confirmed, that aren't stuck, and that nobody has been told to open. Even then,
// no water reaches a crew that's cleared to dig.
pub proof fn no_water_reaches_a_trench(board: Board, network: Network, really_shut: Set<Text>) {
  require board.is_sound(network)
  require every _, job in board.jobs {
    every valve in job.confirmed {
      really_shut.has(valve) or board.stuck.has(valve) or board.is_released(valve)
    }
  }

  claim every _, job in board.jobs {
    if job.stage is :digging { network.layout.is_cut_off(really_shut, job.pipe) }
  } by {
    if job.stage is :digging {
      prove every valve in job.boundary { not board.is_released(valve) }
      layout.stays_cut_off(network.layout, job.boundary, really_shut, job.pipe)
    }
  }
}

pub spec fn Board.is_released(self, valve: Text) -> Bool {
  any _, job in @jobs { job.stage is :reopening and job.held.has(valve) }
}
