// The lemmas that prove the board's claims. Nothing here adds a rule.
part of board

// Plans and halted jobs

proof fn two_steps_plan_no_harm(earlier: Board, middle: Board, last: Board, network: Network) {
  require middle.plans_no_harm(earlier, network) and last.plans_no_harm(middle, network)
  require identical(last.bypasses, middle.bypasses)
  claim last.plans_no_harm(earlier, network)
}

proof fn widening_is_sound(board: Board, earlier: Board, network: Network, id: Text) {
  require board.has_same_marks_as(earlier)
  require identical(board.bypasses, earlier.bypasses)
  require every other_id: Text {
    if other_id != id {
      identical(board.jobs.get(other_id), earlier.jobs.get(other_id))
    }
  }

  require earlier.is_at_work(id)
    and board.jobs.get(id) is some(job)
    and job.is_replanned(earlier.jobs[id])
    and (every valve: Text {
      job.held.has(valve) == (earlier.jobs[id].held.has(valve) or job.boundary.has(valve))
    })
    and network.layout.is_cut_off(job.boundary, job.pipe)
    and earlier.may_also_shut(network, job.boundary)
  claim if earlier.is_sound(network) { board.is_sound(network) }

  if earlier.is_sound(network) {
    prove every valve: Text {
      board.holds(valve) == (earlier.holds(valve) or board.jobs[id].boundary.has(valve))
    }

    prove every valve: Text { board.is_released(valve) == earlier.is_released(valve) }

    prove every other_id, other in board.jobs {
      if other_id != id {
        earlier.jobs.get(other_id) is some(was) and identical(other, was)
      }
    }

    prove board.isolates_every_job(network)
    prove board.digs_only_when_shut()
    prove board.keeps_jobs_apart()
    prove board.needs_nothing_to_reopen()
  }
}

// So a change that makes no room can't leave a job waiting, unless one already was.
pub proof fn room_only_shrinks(board: Board, earlier: Board, network: Network) {
  require board.makes_no_room(earlier)
  claim every pipe: Size {
    if board.has_room_for(network, pipe) { earlier.has_room_for(network, pipe) }
  }

  claim if earlier.keeps_no_job_waiting(network) { board.keeps_no_job_waiting(network) }

  supply.more_bypasses_do_no_more_harm(network, board.bypasses, earlier.bypasses)
}

// What held across a step still does once the halted jobs have been tried.
pub proof fn trying_halted_jobs_spoils_nothing(
  earlier: Board,
  untried: Board,
  tried: Board,
  network: Network,
) {
  require tried.only_widens_halted_jobs_of(untried) and tried.has_same_marks_as(untried)
  require tried.plans_no_harm(untried, network) and identical(tried.bypasses, untried.bypasses)
  require every valve: Text { tried.is_known_shut(valve) == untried.is_known_shut(valve) }
  require untried.plans_no_harm(earlier, network) and untried.floods_no_trench(earlier, network)
  claim tried.plans_no_harm(earlier, network) and tried.floods_no_trench(earlier, network)
  claim every id: Text {
    if untried.keeps_job_of(earlier, id) { tried.keeps_job_of(earlier, id) }
  }

  two_steps_plan_no_harm(earlier, untried, tried, network)
}

// Passing valves on

// What both ways of passing valves on have in common. A job that's reopening can only lose valves,
// and one that's at work can only get more, none of which is still released.
spec fn Board.passes_only_to_jobs_at_work(self, earlier: Board) -> Bool {
  every id, job in @jobs {
    earlier.jobs.get(id) is some(was)
      and identical(job, Job { ..was, held: job.held })
      and if job.stage is :reopening {
        every valve in job.held { was.held.has(valve) }
      } else {
        (every valve in was.held { job.held.has(valve) })
          and every valve in job.held { was.held.has(valve) or not @is_released(valve) }
      }
  }
}

proof fn passing_on_is_sound(board: Board, earlier: Board, network: Network) {
  require earlier.is_sound(network) and board.passes_only_to_jobs_at_work(earlier)
  require identical(board.stuck, earlier.stuck) and identical(board.bypasses, earlier.bypasses)
  require board.holds_all_of(earlier) and board.keeps_turned_valves_of(earlier)
  require every valve in board.left_shut {
    earlier.left_shut.has(valve)
      or (board.passed_on.has(valve)
        and board.holds(valve)
        and not board.is_released(valve)
        and not board.stuck.has(valve))
  }

  claim board.is_sound(network)

  prove board.isolates_every_job(network)
  prove board.digs_only_when_shut()
  prove board.keeps_jobs_apart()
  prove board.needs_nothing_to_reopen()
  prove board.holds_what_was_left_shut()
  prove board.spares_every_feed(network)
  prove board.knows_what_was_touched()
}

proof fn called_back_valve_leaves_its_job(board: Board, earlier: Board, id: Text, valve: Text) {
  require earlier.keeps_jobs_apart() and earlier.has_yet_to_open(id, valve)
  require board.only_passes_on_called_back(earlier, id, valve)
  claim board.passes_only_to_jobs_at_work(earlier) and not board.is_released(valve)

  // No other job held the valve, so only those that it passed on to hold it now.
  prove every job_id, was in earlier.jobs { was.held.has(valve) == (job_id == id) }
}

proof fn passing_on_loses_nothing(board: Board, earlier: Board, id: Text, valve: Text) {
  require earlier.has_yet_to_open(id, valve)
    and board.only_passes_on_called_back(earlier, id, valve)
  claim every other: Text { board.holds(other) == earlier.holds(other) }
  claim board.keeps_other_jobs_of(earlier, id)
  claim board.keeps_turned_valves_of(earlier)
  claim if earlier.needs_nothing_to_reopen() {
    every other: Text {
      board.is_known_shut(other) == (earlier.is_known_shut(other) or other == valve)
    }
  }
}

// Keeping cut pipes dry

proof fn knows_no_more(board: Board, earlier: Board) {
  require board.confirms_no_more_than(earlier) and board.leaves_shut_only_what_was(earlier)
  claim every valve: Text {
    if board.is_known_shut(valve) { earlier.is_known_shut(valve) }
  }
}

proof fn known_valves_keep_dry(board: Board, network: Network, known: Set<Text>, pipe: Size) {
  require board.keeps_dry(network, pipe)
  require every valve: Text { known.has(valve) == board.is_known_shut(valve) }
  claim network.layout.is_cut_off(known, pipe)
}

proof fn releasing_floods_nothing(
  earlier: Board,
  passed: Board,
  released: Board,
  network: Network,
  id: Text,
) {
  require passed.keeps_trenches_dry_without(earlier, network, id)
  require every other_id: Text {
    if released.may_have_cut_pipe(other_id) {
      other_id != id and passed.may_have_cut_pipe(other_id)
    }
  }

  require every valve: Text {
    if passed.stays_shut_without(id, valve) { released.is_known_shut(valve) }
  }

  claim released.floods_no_trench(earlier, network)
}

proof fn replanning_floods_nothing(
  earlier: Board,
  replanned: Board,
  last: Board,
  network: Network,
) {
  require replanned.forgets_only_stuck_valves_of(earlier) and replanned.has_only_jobs_of(earlier)
  require last.keeps_stuck_marks_of(replanned) and last.has_only_jobs_of(replanned)
  require last.floods_no_trench(replanned, network)
  claim last.floods_no_trench(earlier, network)
}

proof fn calls_back_by_these_valves(
  board: Board,
  network: Network,
  known: Set<Text>,
  shut: Set<Text>,
) {
  require board.count_as_shut(shut)
  require every valve: Text { known.has(valve) == board.is_known_shut(valve) }
  claim every pipe: Size {
    every valve: Text {
      board.depends_on(network, pipe, valve)
        == (not network.layout.is_cut_off(known, pipe)
          and network.layout.is_cut_off(shut, pipe)
          and network.layout.is_nearest(shut, pipe, valve))
    }
  }

  prove every pipe: Size {
    board.keeps_dry(network, pipe) == network.layout.is_cut_off(known, pipe)
  }

  prove every same: Set<Text> {
    if board.count_as_shut(same) { network.layout.cuts_alike(same, shut) }
  } by {
    layout.same_valves_cut_alike(network.layout, same, shut)
  }
}
