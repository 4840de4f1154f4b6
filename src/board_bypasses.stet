// The steps that take a bypass from its order to its removal.
part of board

pub const max_bypasses = 200

// Lists a bypass, under an id that's new.
pub fn Board.order_bypass(edit self, id: Str, building: Str, feed: Str) {
  require not @bypasses.has(id)

  if @bypasses.any((_, listed) => listed.building == building and listed.feed == feed) {
    fail Refusal.has_bypass
  }

  if @bypasses.size >= max_bypasses { fail Refusal.too_many_bypasses }
  @bypasses[id] = Bypass { building, feed }
}

// Tells the crews to take the bypass away.
pub fn Board.release_bypass(edit self, id: Str) {
  if @bypasses[id].stage is :released { fail Refusal.wrong_stage }
  @bypasses[id].stage = :released
}

pub fn Board.remove_bypass(edit self, id: Str) {
  if @bypasses[id].stage is not :released { fail Refusal.wrong_stage }
  @bypasses.swap_remove(id)
}
