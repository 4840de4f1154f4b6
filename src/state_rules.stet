// The rules in NOTES.md, as statements about the saved state and about one change to it. The claims
// at the top of main.stet say which route may take each of the steps that are named here.
part of state

pub spec fn State.is_sound(self) -> Bool {
  @network.value.is_made_from(@drawing.value)
    and @board.is_sound(@network.value)
    and @names_every_job()
}

// The section that a crew is sent to is the pipe that its valves were chosen for.
spec fn State.names_every_job(self) -> Bool {
  every id, job in @board.jobs {
    @records.row(id) is some(record) and @network.layout.pipes.get(job.pipe) == record.section
  }
}

spec fn State.keeps_supply(self) -> Bool { @board.keeps_supply(@network.value) }

pub proof fn a_new_state_is_sound() { claim State {}.is_sound() and State {}.keeps_supply() }

// Rules 1 and 2. A change after which anyone may be harmed has granted nothing, has kept the
// network, and has lost no connected bypass but by its failure.
spec fn harms_only_by_a_failure(before: State, after: State) -> Bool {
  after.keeps_supply()
    or (identical(after.network, before.network)
      and after.board.plans_no_more_than(before.board)
      and every id, was in before.board.bypasses {
        if was.stage is :connected { after.board.bypasses.get(id) == was or after.has_failed(id) }
      })
}

spec fn State.has_failed(self, id: Text) -> Bool {
  @board.bypasses.get(id) is some(bypass) and bypass.stage is :failed
}

pub proof fn supply_lasts_until_a_failure(before: State, after: State) {
  require before.keeps_supply() and harms_only_by_a_failure(before, after)
  require every id: Text {
    if after.has_failed(id) { before.has_failed(id) }
  }

  claim after.keeps_supply()

  if not after.keeps_supply() {
    supply.more_bypasses_do_no_more_harm(
      before.network.value, before.board.bypasses, after.board.bypasses,
    )
  }
}

// Rules 1, 2 and 12, for the drawing that the planner entered.
pub proof fn nobody_is_harmed(state: State, shut: Set<Text>) {
  require state.is_sound() and state.keeps_supply()
  require every valve in shut { state.board.holds(valve) }
  claim state.drawing.is_harmless(state.board.bypasses, shut)

  supply.harms_as_drawn(state.network.value, state.drawing.value, state.board.bypasses, shut)
}

// Until a job reopens, its boundary isolates the section that it was claimed for, as that's drawn.
pub proof fn isolates_its_section(state: State, id: Text, job: Job, record: JobRecord) {
  require state.is_sound()
  require state.board.jobs.get(id) is some(active) and identical(active, job)
  require job.stage is not :reopening and state.records.row(id) == record
  claim state.drawing.is_cut_off(job.boundary, record.section)

  network.cuts_off_as_drawn(state.network.value, state.drawing.value, job.boundary, record.section)
}

// Rule 14, for the section that the crew is sent to. It holds even after a clearance is withdrawn.
pub proof fn nobody_digs_up_a_feed(state: State, id: Text, record: JobRecord) {
  require state.is_sound() and state.records.row(id) == record
  require state.board.is_digging(id) or state.board.may_have_cut_pipe(id)
  claim every _, bypass in state.board.bypasses {
    if bypass.stage is :connected { bypass.feed != record.section }
  }
}

// The change is made by the job's own crew, or by a planner.
spec fn speaks_for(tx: Tx, state: State, id: Text) -> Bool {
  tx.role >= planner_role or is_by_claimant(tx, state, id)
}

spec fn is_by_claimant(tx: Tx, state: State, id: Text) -> Bool {
  state.records.row(id) is some(record) and record.crew_id == tx.user_id
}

// The rules below rest on whose job it is, so a job stays with the crew that claimed it. Its record
// changes only to take an outcome, as its work ends.
spec fn keeps_its_records(before: State, after: State, tx: Tx) -> Bool {
  every id: Text {
    match (before.records.row(id), after.records.row(id)) {
      (none, none) => true
      (none, some(record)) => record.crew_id == tx.user_id and record.outcome is none
      (some(_), none) => false
      (some(was), some(record)) => record == was
        or (record == JobRecord { ..was, outcome: record.outcome }
          and before.board.is_at_work(id)
          and not after.board.is_at_work(id)
          and (record.outcome != some(:renewed) or before.board.may_have_cut_pipe(id)))
    }
  }
}

// Rules 1 and 2 would mean nothing if a crew could raise the limit, or unprotect a building.
spec fn is_redrawn_only_by_a_planner(before: State, after: State, tx: Tx) -> Bool {
  tx.role >= planner_role or identical(after.drawing, before.drawing)
}

// Rule 3. A valve comes to count as confirmed only while the job needs it, and only one at a time.
spec fn shuts_only_by_confirming(before: State, after: State, tx: Tx) -> Bool {
  every id, job in after.board.jobs {
    every valve in job.confirmed {
      before.board.has_confirmed(id, valve)
        or (speaks_for(tx, before, id) and after.board.is_a_confirmation(before.board, id, valve))
    }
  }
}

// What rules 8 and 17 rest on. A valve is left shut only if it was known to be shut, or if it was
// called back and its crew says so.
spec fn leaves_shut_only_what_is_confirmed(before: State, after: State, tx: Tx) -> Bool {
  after.board.leaves_shut_only_what_was(before.board) or every valve in after.board.left_shut {
    before.board.left_shut.has(valve)
      or (before.board.is_called_back(before.network.value, valve)
        and any id, job in before.board.jobs { job.held.has(valve) and speaks_for(tx, before, id) })
  }
}

// Rule 3. A clearance, even one that was withdrawn, isn't given until the crew asks for it.
spec fn digs_only_by_asking(before: State, after: State, tx: Tx) -> Bool {
  every id: Text {
    if after.board.is_digging(id) and not before.board.is_digging(id) {
      speaks_for(tx, before, id) and after.board.confirms_no_more_than(before.board)
    }
  }
}

// Rule 4. A job lets go of no valve until its own crew ends its work.
spec fn releases_only_its_own_jobs(before: State, after: State, tx: Tx) -> Bool {
  every id: Text {
    if before.board.is_at_work(id) and not after.board.keeps_job_of(before.board, id) {
      speaks_for(tx, before, id) and not after.board.is_at_work(id)
    }
  }
}

// A job whose pipe may be cut keeps every valve that it has, until its crew gives the outcome.
spec fn releases_cut_pipes_only_by_finishing(before: State, after: State, tx: Tx) -> Bool {
  every id: Text {
    if before.board.may_have_cut_pipe(id) and not after.board.keeps_cut_pipe_of(before.board, id) {
      speaks_for(tx, before, id)
        and after.board.is_a_finish(before.board, id)
        and after.records.row(id)?.outcome is not none
    }
  }
}

// Rule 5. A valve that may have been turned stays held until it has been released. The next rule
// says more, but only of a sound state. This one holds whatever data the server was started on.
spec fn forgets_no_turned_valve(before: State, after: State) -> Bool {
  every valve: Text {
    if before.board.holds(valve) {
      after.board.holds(valve)
        or before.board.is_released(valve)
        or not before.board.may_be_turned(valve)
    }
  }
}

// Rule 5. A valve counts as shut until the crew that was told to open it says that it has, or
// until the last job that holds it is cancelled by its own crew and nobody may have turned it.
spec fn opens_only_by_confirming(before: State, after: State, tx: Tx) -> Bool {
  after.board.holds_all_of(before.board) or every id, job in before.board.jobs {
    every valve in job.held {
      after.board.holds(valve)
        or (job.stage is :reopening
          and speaks_for(tx, before, id)
          and after.board.is_an_opening(before.board, valve))
        or (job.is_untouched
          and is_by_claimant(tx, before, id)
          and after.is_cancelled(id)
          and not before.board.may_be_turned(valve))
    }
  }
}

spec fn State.is_cancelled(self, id: Text) -> Bool {
  @records.row(id) is some(record) and record.outcome == some(:cancelled)
}

// Rules 15 and 16. A cancelled job ends at once, and leaves the bypasses as they are.
spec fn cancels_only_untouched_jobs(before: State, after: State, tx: Tx) -> Bool {
  every id: Text {
    if after.is_cancelled(id) and not before.is_cancelled(id) {
      is_by_claimant(tx, before, id)
        and before.board.is_untouched(id)
        and not before.board.may_have_cut_pipe(id)
        and not after.board.jobs.has(id)
        and identical(after.board.bypasses, before.board.bypasses)
    }
  }
}

// What rules 5 and 15 rest on. Only a new job becomes untouched. One that ends its work without
// being cancelled may have turned any of its valves, which is remembered until they're opened.
spec fn remembers_what_was_touched(before: State, after: State) -> Bool {
  (every id: Text {
    if after.board.is_untouched(id) {
      before.board.is_untouched(id) or before.records.row(id) is none
    }
  })
    and (every id, job in before.board.jobs {
      if before.board.is_at_work(id) and not after.board.is_at_work(id) {
        after.is_cancelled(id) or every valve in job.held { after.board.may_be_turned(valve) }
      }
    })
    and every valve: Text {
      if before.board.may_be_turned(valve) {
        after.board.may_be_turned(valve) or before.board.is_released(valve)
      }
    }
}

// Rule 7. A mark is only removed by a planner, and never as a side effect of some other change.
spec fn unsticks_only_by_repairing(before: State, after: State, tx: Tx) -> Bool {
  every valve in before.board.stuck {
    after.board.stuck.has(valve)
      or (tx.role >= planner_role
        and after.board.is_a_repair(before.board, valve)
        and identical(after.network, before.network))
  }
}

// Rules 12 and 13. A bypass keeps its building and its feed. A planner orders it, and releases it
// if nobody is harmed. It's only connected to a feed that has water, and only then can it fail.
spec fn moves_bypasses_in_order(before: State, after: State, tx: Tx) -> Bool {
  every id: Text {
    match (before.board.bypasses.get(id), after.board.bypasses.get(id)) {
      (none, none) => true
      (none, some(bypass)) => bypass.stage is :ordered and tx.role >= planner_role
      (some(was), none) => was.stage is :released
      (some(was), some(bypass)) => bypass == was
        or (bypass == Bypass { ..was, stage: :released }
          and tx.role >= planner_role
          and after.keeps_supply())
        or (bypass == Bypass { ..was, stage: :failed } and was.stage is :connected)
        or (bypass == Bypass { ..was, stage: :connected }
          and was.stage is :ordered | :failed
          and before.board.leaves_water_in(before.network.value, was.feed))
    }
  }
}

// Rule 9. A change that may have made room gives it to the halted jobs that it's enough for.
spec fn gives_room_to_halted_jobs(before: State, after: State) -> Bool {
  after.board.keeps_no_job_waiting(after.network.value)
    or (identical(after.network, before.network) and after.board.makes_no_room(before.board))
}
