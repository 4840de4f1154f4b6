// The stored data, and the rules that it follows. Each change is synced to a log on disk before its
// response is sent.
part state_rules

import server/saved_state { Tx }
import server/store
import ./accounts { planner_role }
import ./board { Board, Job }
import ./bypass { Bypass }
import ./drawing { Drawing }
import ./network { Network }
import ./supply

pub type Outcome = renewed | postponed | cancelled

// What's kept of a job for good. While it's active, the board has its valves under the same id.
pub data JobRecord {
  section: Text,
  crew_id: Text,
  crew_name: Text,
  claimed_at: Moment,
  outcome: Outcome? = none,
}

pub type State {
  pub drawing: Frozen<Drawing> = Frozen.of(Drawing.blank()),
  pub network: Frozen<Network> = Frozen.of(Network {}),  // Made from the drawing.
  pub sections: List<Text> = [],  // The pipes that are still to be renewed, most urgent first.
  pub board: Board = Board(),
  pub records: store.Table<Text, JobRecord> = store.Table(),
}

pub State is store.Tables

// A section that was postponed or cancelled stays on the list, for a later claim.
pub fn State.record_outcome(edit self, id: Str, outcome: Outcome) {
  var record = @records.get(id) else panic("every job has a record")
  record.outcome = outcome
  if outcome is :renewed { @sections.retain(section => section != record.section) }
  @records.put(id, record)
}

// Rule 9. Every change that may make room for a halted job ends with this, so that no new claim can
// take the room first. A route that leaves it out fails the proof of `gives_room_to_halted_jobs`.
// The other changes skip it, since it searches the network for each halted job.
pub fn State.try_halted_jobs(edit self) { @board.widen_halted(@network.value) }

pub const database = saved_state.Database<State>.new()

pub State is saved_state.Stored {
  keeps_members = true

  // These are proved for every route, including any that's added later.
  fn rules(before: State, after: State, edit tx: Tx) {
    if not tx.skips_proof {
      // The state as a whole, and the supply.
      proved require if before.is_sound() { after.is_sound() }
      proved require harms_only_by_a_failure(before, after)
      proved require is_redrawn_only_by_a_planner(before, after, tx)
      proved require moves_bypasses_in_order(before, after, tx)

      // Jobs.
      proved require keeps_its_records(before, after, tx)
      proved require digs_only_by_asking(before, after, tx)
      proved require if before.is_sound() { cancels_only_untouched_jobs(before, after, tx) }
      proved require if before.is_sound() { remembers_what_was_touched(before, after) }
      proved require if before.is_sound() { gives_room_to_halted_jobs(before, after) }

      // Valves.
      proved require shuts_only_by_confirming(before, after, tx)
      proved require leaves_shut_only_what_is_confirmed(before, after, tx)
      proved require releases_only_its_own_jobs(before, after, tx)
      proved require releases_cut_pipes_only_by_finishing(before, after, tx)
      proved require if before.is_sound() {
        after.board.floods_no_trench(before.board, before.network.value)
      }

      proved require forgets_no_turned_valve(before, after)
      proved require if before.is_sound() { opens_only_by_confirming(before, after, tx) }
      proved require unsticks_only_by_repairing(before, after, tx)
    }
  }
}
