// The rules in NOTES.md, as statements about a board. board_terms.stet defines their words.
part of board

// Rules about one board

// Rules 1, 2 and 12. Whichever of the held valves are really shut, nobody is harmed.
pub spec fn Board.keeps_supply(self, network: Network) -> Bool {
  @keeps_supply_with(network, @bypasses)
}

// What holds of every board. That leaves out `keeps_supply`, which a bypass's failure can break.
pub spec fn Board.is_sound(self, network: Network) -> Bool {
  @isolates_every_job(network)
    and @digs_only_when_shut()
    and @keeps_jobs_apart()
    and @needs_nothing_to_reopen()
    and @holds_what_was_left_shut()
    and @knows_every_feed(network)
    and @spares_every_feed(network)
    and @knows_what_was_touched()
}

// Until a job reopens, it holds valves that isolate its pipe.
spec fn Board.isolates_every_job(self, network: Network) -> Bool {
  every _, job in @jobs {
    if job.stage is not :reopening {
      network.layout.is_cut_off(job.boundary, job.pipe)
        and every valve in job.boundary { job.held.has(valve) }
    }
  }
}

// Rule 3. A valve never counts as confirmed if it's stuck, or if the job has let go of it, since
// another crew could then have opened it.
spec fn Board.digs_only_when_shut(self) -> Bool {
  every _, job in @jobs {
    (every valve in job.confirmed { job.held.has(valve) and not @stuck.has(valve) })
      and (job.stage is not :digging
        or (job.was_cleared and every valve in job.boundary { job.confirmed.has(valve) }))
  }
}

// Rules 4 and 6. No other job holds a valve that's released, or has the same pipe.
spec fn Board.keeps_jobs_apart(self) -> Bool {
  every id, job in @jobs {
    every other_id, other in @jobs {
      if id != other_id {
        job.pipe != other.pipe
          and (job.stage is not :reopening or every valve in job.held { not other.held.has(valve) })
      }
    }
  }
}

// A job that's reopening has no valves left to shut, and counts on none being shut.
spec fn Board.needs_nothing_to_reopen(self) -> Bool {
  every _, job in @jobs {
    if job.stage is :reopening { job.boundary.is_empty() and job.confirmed.is_empty() }
  }
}

// Like a confirmed valve, one that was left shut stops counting once it's stuck or released.
spec fn Board.holds_what_was_left_shut(self) -> Bool {
  every valve in @left_shut {
    @holds(valve) and not @is_released(valve) and not @stuck.has(valve)
  }
}

spec fn Board.knows_every_feed(self, network: Network) -> Bool {
  every _, bypass in @bypasses { network.pipe_parts.has(bypass.feed) }
}

// Rule 14. Only a job that's at work can be cleared to dig.
spec fn Board.spares_every_feed(self, network: Network) -> Bool {
  every _, job in @jobs {
    if job.stage is not :reopening { not @is_a_feed(network, job.pipe) }
  }
}

// Rule 15, and what rule 5 needs of a cancellation.
spec fn Board.knows_what_was_touched(self) -> Bool {
  (every _, job in @jobs {
    if job.is_untouched {
      job.stage is :closing and not job.was_cleared and job.confirmed.is_empty()
    }
  }) and every valve in @left_shut { @may_be_turned(valve) }
}

// Rule 9. No job that's halted could have its wider plan.
pub spec fn Board.keeps_no_job_waiting(self, network: Network) -> Bool {
  every _, job in @jobs {
    if job.relies_on_any(@stuck) { not @has_room_for(network, job.pipe) }
  }
}

// Rules about a change

// The job is still at work on the same pipe, and has let go of none of its valves.
pub spec fn Board.keeps_job_of(self, earlier: Board, id: Text) -> Bool {
  earlier.jobs.get(id) is some(was)
    and @jobs.get(id) is some(job)
    and job.stage is not :reopening
    and job.pipe == was.pipe
    and every valve in was.held { job.held.has(valve) }
}

// Only a job's own step can end its work, since its crew may be out shutting valves.
pub spec fn Board.keeps_other_jobs_of(self, earlier: Board, id: Text) -> Bool {
  every other_id: Text {
    if other_id != id and earlier.is_at_work(other_id) { @keeps_job_of(earlier, other_id) }
  }
}

// The harm that a postponement could do. A job whose pipe may be cut doesn't begin to reopen.
spec fn Board.keeps_cut_pipes_of(self, earlier: Board) -> Bool {
  every id: Text {
    if earlier.may_have_cut_pipe(id) { @keeps_cut_pipe_of(earlier, id) }
  }
}

pub spec fn Board.keeps_cut_pipe_of(self, earlier: Board, id: Text) -> Bool {
  @may_have_cut_pipe(id) and @keeps_job_of(earlier, id)
}

// Rule 5, for every step but a confirmed opening or a cancellation.
pub spec fn Board.holds_all_of(self, earlier: Board) -> Bool {
  every valve: Text {
    if earlier.holds(valve) { @holds(valve) }
  }
}

// A job never goes back to being untouched.
pub spec fn Board.keeps_touches_of(self, earlier: Board) -> Bool {
  every id, was in earlier.jobs {
    if @is_untouched(id) { was.is_untouched }
  }
}

pub spec fn Board.keeps_turned_valves_of(self, earlier: Board) -> Bool {
  every valve: Text {
    if earlier.may_be_turned(valve) { @may_be_turned(valve) }
  }
}

// Rule 7, for every step but a repair.
spec fn Board.keeps_stuck_marks_of(self, earlier: Board) -> Bool {
  every valve in earlier.stuck { @stuck.has(valve) }
}

// Rule 8. If shut valves kept the water from a cut pipe, and none of them has stuck since, then
// shut valves still do. They needn't be its own job's.
pub spec fn Board.floods_no_trench(self, earlier: Board, network: Network) -> Bool {
  every id, job in earlier.jobs {
    every shut: Set<Text> {
      if @may_have_cut_pipe(id)
          and network.layout.is_cut_off(shut, job.pipe)
          and every valve in shut { earlier.is_known_shut(valve) and not @stuck.has(valve) } {
        @keeps_dry(network, job.pipe)
      }
    }
  }
}

// What follows for a crew in a trench

// The harm that rules 3 and 4 are for. Suppose that the only valves which are really shut are those
// that someone has confirmed, that aren't stuck, and that nobody has been told to open. Even then,
// no water reaches a crew that's cleared to dig.
pub proof fn no_water_reaches_a_trench(board: Board, network: Network, really_shut: Set<Text>) {
  require board.is_sound(network)
  require every _, job in board.jobs {
    every valve in job.confirmed {
      really_shut.has(valve) or board.stuck.has(valve) or board.is_released(valve)
    }
  }

  claim every _, job in board.jobs {
    if job.stage is :digging { network.layout.is_cut_off(really_shut, job.pipe) }
  } by {
    if job.stage is :digging {
      prove every valve in job.boundary { not board.is_released(valve) }
      layout.stays_cut_off(network.layout, job.boundary, really_shut, job.pipe)
    }
  }
}

// Rule 17. Of the released valves, a cut pipe only needs those that are called back.
pub proof fn calling_back_is_enough(
  board: Board,
  network: Network,
  shut: Set<Text>,
  left: Set<Text>,
  id: Text,
) {
  require board.is_sound(network) and board.count_as_shut(shut) and board.may_have_cut_pipe(id)
  require network.layout.is_cut_off(shut, board.jobs[id].pipe)
  require every valve in shut {
    left.has(valve) or (board.is_released(valve) and not board.is_called_back(network, valve))
  }

  claim network.layout.is_cut_off(left, board.jobs[id].pipe)

  pipe = board.jobs[id].pipe
  if board.keeps_dry(network, pipe) {
    prove every valve: Text {
      if board.is_known_shut(valve) { not board.is_released(valve) and not board.stuck.has(valve) }
    }

    prove every valve: Text {
      if board.is_known_shut(valve) { left.has(valve) }
    }
  } else {
    layout.nearest_valves_are_enough(network.layout, shut, left, pipe)
  }
}
