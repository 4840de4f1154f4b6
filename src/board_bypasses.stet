// The steps that take a bypass from its order to its removal.
part of board

pub const max_bypasses = 200

fn Board.feeds_a_bypass(self, network: Network, pipe: Size) -> Bool {
  claim result == @is_a_feed(network, pipe)

  name = network.layout.pipes[pipe]
  @bypasses.any((_, bypass) => bypass.stage is :connected and bypass.feed == name)
}

// Lists a bypass, under an id that's new.
pub fn Board.order_bypass(edit self, id: Str, building: Str, feed: Str) {
  require not @bypasses.has(id)
  claim every network: Network {
    if (old self).is_sound(network) and network.pipe_parts.has(feed) { @is_sound(network) }
  }

  claim succeeds
    == ((old @bypasses).size < max_bypasses
      and every _, listed in old @bypasses { listed.building != building or listed.feed != feed })
  claim @only_changes_bypass(old self, id)
  claim if succeeds {
    @bypasses.get(id) is some(bypass)
      and bypass.stage is :ordered
      and bypass.building == building
      and bypass.feed == feed
  }

  if @bypasses.any((_, listed) => listed.building == building and listed.feed == feed) {
    fail Refusal.has_bypass
  }

  if @bypasses.size >= max_bypasses { fail Refusal.too_many_bypasses }
  @bypasses[id] = Bypass { building, feed }
}

// Somebody says that the bypass is laid and running. A pipe that a crew is at work on may be dry,
// so it can't become a feed.
pub fn Board.connect_bypass(edit self, network: Network, id: Str) {
  claim if (old self).is_sound(network) and network.names_its_pipes() { @is_sound(network) }
  claim succeeds
    == ((old @bypasses).get(id) is some(was)
      and was.stage is :ordered | :failed
      and (old self).leaves_water_in(network, was.feed))
  claim @only_changes_bypass(old self, id)
  claim if succeeds { @moves_bypass(old self, id, :connected) }

  bypass = @bypasses[id]
  if not bypass.stage.awaits_connection() { fail Refusal.wrong_stage }
  held = @held()
  prove every _, job in @jobs {
    if @is_sound(network) and job.stage is not :reopening {
      network.layout.is_cut_off(held, job.pipe)
    }
  } by {
    layout.stays_cut_off(network.layout, job.boundary, held, job.pipe)
  }

  dry = network.layout.dry_parts(held)
  if dry[network.pipe_parts[bypass.feed]] { fail Refusal.feed_dry }
  prove every _, job in @jobs {
    if @is_sound(network) and network.names_its_pipes() and job.stage is not :reopening {
      network.layout.pipes.get(job.pipe) != bypass.feed
    }
  }

  @bypasses[id].stage = :connected
}

// Somebody says that the bypass no longer carries water. That's so, whoever it leaves dry.
pub fn Board.fail_bypass(edit self, id: Str) {
  claim every network: Network {
    if (old self).is_sound(network) { @is_sound(network) }
  }

  claim succeeds == ((old @bypasses).get(id) is some(was) and was.stage is :connected)
  claim @only_changes_bypass(old self, id)
  claim if succeeds { @moves_bypass(old self, id, :failed) }

  if @bypasses[id].stage is not :connected { fail Refusal.wrong_stage }
  @bypasses[id].stage = :failed
}

// Tells the crews to take the bypass away, if the active jobs are harmless without it.
pub fn Board.release_bypass(edit self, network: Network, id: Str) {
  claim if succeeds { @keeps_supply(network) }
  claim if (old self).is_sound(network) { @is_sound(network) }
  claim every rest: Bypasses {
    if (old @bypasses).get(id) is some(was)
        and was.stage is not :released
        and not rest.has(id)
        and connects_no_more(rest, old @bypasses)
        and (old self).keeps_supply_with(network, rest) {
      succeeds
    }
  }

  claim @only_changes_bypass(old self, id)
  claim if succeeds {
    (old @bypasses)[id].stage is not :released and @moves_bypass(old self, id, :released)
  }

  if @bypasses[id].stage is :released { fail Refusal.wrong_stage }
  var bypasses = @bypasses
  bypasses[id].stage = :released
  held = @held()
  prove every rest: Bypasses {
    if not rest.has(id)
        and connects_no_more(rest, @bypasses)
        and @keeps_supply_with(network, rest) {
      supply.is_harmless(network, bypasses, held)
    }
  } by {
    supply.more_bypasses_do_no_more_harm(network, rest, bypasses)
  }

  if supply.harm(network, bypasses, held) is some(harm) { fail Obstacle.harm(harm) }
  prove every shut: Set<Text> {
    if every valve in shut { @holds(valve) } { supply.is_harmless(network, bypasses, shut) }
  } by {
    supply.fewer_valves_do_no_more_harm(network, bypasses, shut, held)
  }

  @bypasses = bypasses
}

pub fn Board.remove_bypass(edit self, id: Str) {
  claim every network: Network {
    if (old self).is_sound(network) { @is_sound(network) }
  }

  claim succeeds == ((old @bypasses).get(id) is some(was) and was.stage is :released)
  claim @only_changes_bypass(old self, id)
  claim if succeeds { not @bypasses.has(id) }

  if @bypasses[id].stage is not :released { fail Refusal.wrong_stage }
  @bypasses.swap_remove(id)
}

// The board as it would be with every ordered or failed bypass connected, which is only for showing
// a plan. The halted jobs would get their room before any claim could.
pub fn Board.with_ordered_and_failed_connected(self, network: Network) -> Board {
  var board = self
  if not @bypasses.any((_, bypass) => bypass.stage.awaits_connection()) { return board }
  for _, edit bypass in board.bypasses {
    if bypass.stage.awaits_connection() { bypass.stage = :connected }
  }

  board.widen_halted(network)
  board
}
