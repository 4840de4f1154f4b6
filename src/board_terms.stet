// The words that the board's rules and claims are written in. Some look like the code that they
// check, but are kept apart from it, so that one slip can't change both.
part of board

// Jobs

pub spec fn Board.is_at_work(self, id: Text) -> Bool {
  @jobs.get(id) is some(job) and job.stage is not :reopening
}

pub spec fn Board.is_digging(self, id: Text) -> Bool {
  @jobs.get(id) is some(job) and job.stage is :digging
}

pub spec fn Board.may_have_cut_pipe(self, id: Text) -> Bool {
  @jobs.get(id) is some(job) and job.was_cleared and job.stage is not :reopening
}

pub spec fn Board.is_untouched(self, id: Text) -> Bool {
  @jobs.get(id) is some(job) and job.is_untouched
}

pub spec fn Board.has_confirmed(self, id: Text, valve: Text) -> Bool {
  @jobs.get(id) is some(job) and job.confirmed.has(valve)
}

// What it means to be halted.
spec fn Job.relies_on_any(self, stuck: Set<Text>) -> Bool {
  @stage is :closing and any valve in @boundary { stuck.has(valve) }
}

// Valves

// The valve may be shut on some job's account.
pub spec fn Board.holds(self, valve: Text) -> Bool {
  any _, job in @jobs { job.held.has(valve) }
}

spec fn Board.is_held_only_by(self, id: Text, valve: Text) -> Bool {
  (@jobs.get(id) is some(job) and job.held.has(valve))
    and every other_id, other in @jobs { other_id == id or not other.held.has(valve) }
}

// A job whose work is over has yet to confirm the valve open.
pub spec fn Board.is_released(self, valve: Text) -> Bool {
  any _, job in @jobs { job.stage is :reopening and job.held.has(valve) }
}

// Some crew confirmed the valve shut, and it has been neither stuck nor released since.
spec fn Board.is_known_shut(self, valve: Text) -> Bool {
  @left_shut.has(valve) or any _, job in @jobs { job.confirmed.has(valve) }
}

spec fn Board.stays_shut_without(self, id: Text, valve: Text) -> Bool {
  @is_known_shut(valve) and not @is_held_only_by(id, valve)
}

// Cancelling its jobs wouldn't show that the valve is open.
pub spec fn Board.may_be_turned(self, valve: Text) -> Bool {
  @passed_on.has(valve) or any _, job in @jobs { not job.is_untouched and job.held.has(valve) }
}

// Rule 17's count of the shut valves.
pub spec fn Board.count_as_shut(self, valves: Set<Text>) -> Bool {
  every valve: Text {
    valves.has(valve) == ((@is_known_shut(valve) or @is_released(valve)) and not @stuck.has(valve))
  }
}

// Where the water is

spec fn Board.keeps_supply_with(self, network: Network, bypasses: Bypasses) -> Bool {
  every shut: Set<Text> {
    if every valve in shut { @holds(valve) } { supply.is_harmless(network, bypasses, shut) }
  }
}

// The feed has water, whichever of the held valves are really shut.
pub spec fn Board.leaves_water_in(self, network: Network, feed: Text) -> Bool {
  network.pipe_parts.get(feed) is some(part) and every shut: Set<Text> {
    if every valve in shut { @holds(valve) } { not network.layout.is_cut_off(shut, part) }
  }
}

spec fn Board.is_a_feed(self, network: Network, pipe: Size) -> Bool {
  any _, bypass in @bypasses {
    bypass.stage is :connected and network.layout.pipes.get(pipe) == bypass.feed
  }
}

spec fn Board.keeps_dry(self, network: Network, pipe: Size) -> Bool {
  any shut: Set<Text> {
    network.layout.is_cut_off(shut, pipe) and every valve in shut { @is_known_shut(valve) }
  }
}

spec fn Board.keeps_dry_without(self, network: Network, pipe: Size, id: Text) -> Bool {
  any shut: Set<Text> {
    network.layout.is_cut_off(shut, pipe) and every valve in shut { @stays_shut_without(id, valve) }
  }
}

// Calling back

pub spec fn Board.is_called_back(self, network: Network, valve: Text) -> Bool {
  any id, _ in @jobs { @is_called_back_by(network, id, valve) }
}

// The job's cut pipe is dry by that count, but wouldn't be with the released valves open, and this
// is one of those that are nearest to it.
spec fn Board.is_called_back_by(self, network: Network, id: Text, valve: Text) -> Bool {
  @may_have_cut_pipe(id)
    and @jobs.get(id) is some(job)
    and @is_released(valve)
    and @depends_on(network, job.pipe, valve)
}

spec fn Board.depends_on(self, network: Network, pipe: Size, valve: Text) -> Bool {
  opaque
  not @keeps_dry(network, pipe) and any shut: Set<Text> {
    @count_as_shut(shut)
      and network.layout.is_cut_off(shut, pipe)
      and network.layout.is_nearest(shut, pipe, valve)
  }
}

// Plans

spec fn Board.are_working(self, network: Network, valves: Set<Text>) -> Bool {
  every valve: Text {
    valves.has(valve) == (network.valves.has(valve) and not @stuck.has(valve))
  }
}

// These are the nearest valves to the pipe that aren't stuck, and they isolate it.
spec fn Board.is_plan_for(self, network: Network, pipe: Size, valves: Set<Text>) -> Bool {
  network.layout.is_cut_off(valves, pipe) and any working: Set<Text> {
    @are_working(network, working)
      and (every valve in valves { working.has(valve) })
      and every valve: Text {
        valves.has(valve) == network.layout.is_nearest(working, pipe, valve)
      }
  }
}

// What a new plan has to meet.
spec fn Board.may_also_shut(self, network: Network, valves: Set<Text>) -> Bool {
  (every _, job in @jobs {
    if job.stage is :reopening {
      every valve in valves { not job.held.has(valve) }
    }
  })
    and every shut: Set<Text> {
      if every valve in shut { @holds(valve) or valves.has(valve) } {
        supply.is_harmless(network, @bypasses, shut)
      }
    }
}

spec fn Board.allows(self, network: Network, valves: Set<Text>) -> Bool {
  valves.size <= max_boundary_valves and @may_also_shut(network, valves)
}

spec fn Board.has_room_for(self, network: Network, pipe: Size) -> Bool {
  any valves: Set<Text> {
    @is_plan_for(network, pipe, valves) and @allows(network, valves)
  }
}

spec fn Survey.is_of(self, board: Board, network: Network) -> Bool {
  identical(@bypasses, board.bypasses)
    and board.are_working(network, @working)
    and every valve: Text {
      @held.has(valve) == board.holds(valve) and @released.has(valve) == board.is_released(valve)
    }
}

spec fn Survey.may_also_shut(self, network: Network, valves: Set<Text>) -> Bool {
  (every valve in valves { not @released.has(valve) }) and every shut: Set<Text> {
    if every valve in shut { @held.has(valve) or valves.has(valve) } {
      supply.is_harmless(network, @bypasses, shut)
    }
  }
}
