// The steps that take a bypass from its order to its removal.
part of board

pub const max_bypasses = 200

fn Board.feeds_a_bypass(self, network: Network, pipe: Size) -> Bool {
  name = network.layout.pipes[pipe]
  @bypasses.any((_, bypass) => bypass.stage is :connected and bypass.feed == name)
}

// Lists a bypass, under an id that's new.
pub fn Board.order_bypass(edit self, id: Str, building: Str, feed: Str) {
  require not @bypasses.has(id)

  if @bypasses.any((_, listed) => listed.building == building and listed.feed == feed) {
    fail Refusal.has_bypass
  }

  if @bypasses.size >= max_bypasses { fail Refusal.too_many_bypasses }
  @bypasses[id] = Bypass { building, feed }
}

// Somebody says that the bypass is laid and running. A pipe that a crew is at work on may be dry,
// so it can't become a feed.
pub fn Board.connect_bypass(edit self, network: Network, id: Str) {
  bypass = @bypasses[id]
  if bypass.stage is not :ordered { fail Refusal.wrong_stage }
  dry = network.layout.dry_parts(@held())
  if dry[network.pipe_parts[bypass.feed]] { fail Refusal.feed_dry }
  @bypasses[id].stage = :connected
}

// Tells the crews to take the bypass away, unless the active jobs need it.
pub fn Board.release_bypass(edit self, network: Network, id: Str) {
  if @bypasses[id].stage is :released { fail Refusal.wrong_stage }
  var bypasses = @bypasses
  bypasses[id].stage = :released
  if supply.harm(network, bypasses, @held()) is some(harm) { fail Obstacle.harm(harm) }
  @bypasses = bypasses
}

pub fn Board.remove_bypass(edit self, id: Str) {
  if @bypasses[id].stage is not :released { fail Refusal.wrong_stage }
  @bypasses.swap_remove(id)
}

// The board as it would be with every ordered bypass connected, which is only for showing a plan.
// The halted jobs would get their room before any claim could.
pub fn Board.with_ordered_connected(self, network: Network) -> Board {
  var board = self
  if not @bypasses.any((_, bypass) => bypass.stage is :ordered) { return board }
  for _, edit bypass in board.bypasses {
    if bypass.stage is :ordered { bypass.stage = :connected }
  }

  board.widen_halted(network)
  board
}
