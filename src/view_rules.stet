// What a crew may rely on in a reply about a job, since it acts on that and never sees the board.
part of views

// Rules 3 and 4, from the side of a crew that does just as it's told.
pub spec fn JobView.is_safe_to_follow(self, state: State) -> Bool {
  @shuts_only_what_is_granted(state)
    and @opens_only_what_is_free(state.board)
    and @digs_only_when_dry(state)
}

// Rules 1 and 2 cover the valves that the board holds. One that's called back was released to this
// job alone, whose crew is no longer told to open it.
spec fn JobView.shuts_only_what_is_granted(self, state: State) -> Bool {
  every valve in @to_shut {
    state.board.holds(valve) and not @to_open.has(valve) and every id, job in state.board.jobs {
      if job.stage is :reopening and job.held.has(valve) {
        id == @id and state.board.is_called_back(state.network.value, valve)
      }
    }
  }
}

spec fn JobView.opens_only_what_is_free(self, board: Board) -> Bool {
  every valve in @to_open {
    every id, job in board.jobs {
      if job.held.has(valve) { id == @id and job.stage is :reopening }
    }
  }
}

spec fn JobView.digs_only_when_dry(self, state: State) -> Bool {
  if @stage is :digging {
    (every valve in @boundary {
      state.board.has_confirmed(@id, valve) and not state.board.stuck.has(valve)
    })
      and any shut: Set<Text> {
        (every valve in shut { @boundary.has(valve) }) and state.drawing.is_cut_off(shut, @section)
      }
  }
}

// A reply that listed no valves would be safe, so this says that it leaves nothing out either.
pub spec fn JobView.shows(self, state: State, id: Text) -> Bool {
  @id == id
    and state.records.row(id)?.section == @section
    and if state.board.jobs.get(id) is some(job) {
      @shows_stage_of(job, state.board.stuck) and @shows_valves_of(job, state)
    } else {
      @stage is :ended
        and @boundary.is_empty()
        and @stuck.is_empty()
        and @to_shut.is_empty()
        and @to_open.is_empty()
    }
}

spec fn JobView.shows_stage_of(self, job: Job, stuck: Set<Text>) -> Bool {
  match @stage {
    :closing => job.stage is :closing and every valve in job.boundary { not stuck.has(valve) }
    :halted => job.stage is :closing and any valve in job.boundary { stuck.has(valve) }
    :digging => job.stage is :digging
    :reopening => job.stage is :reopening
    :ended => false
  }
}

spec fn JobView.shows_valves_of(self, job: Job, state: State) -> Bool {
  every valve: Text {
    is_needed = job.boundary.has(valve)
    is_stuck = state.board.stuck.has(valve)
    @boundary.has(valve) == is_needed
      and @stuck.has(valve) == (is_needed and is_stuck)
      and @to_open.has(valve)
        == (job.stage is :reopening and job.held.has(valve) and @to_shut.is_empty())
      and @to_shut.has(valve)
        == if job.stage is :reopening {
          job.held.has(valve) and state.board.is_called_back(state.network.value, valve)
        } else {
          is_needed and not job.confirmed.has(valve) and not is_stuck
        }
  }
}

proof fn a_true_view_is_safe(view: JobView, state: State, id: Text) {
  require state.is_sound() and view.shows(state, id)
  claim view.is_safe_to_follow(state)

  if state.board.jobs.get(id) is some(job) and state.records.row(id) is some(record) {
    if job.stage is :digging { isolates_its_section(state, id, job, record) }
  }
}

// Rule 17. Suppose that the crews open every valve that any reply tells them to. A cut pipe that
// was dry, counting the released valves as shut, is still dry with those that are left.
pub proof fn no_opening_floods_a_trench(state: State, shut: Set<Text>, left: Set<Text>, id: Text) {
  require state.is_sound() and state.board.count_as_shut(shut) and state.board.may_have_cut_pipe(id)
  require state.network.layout.is_cut_off(shut, state.board.jobs[id].pipe)
  require every valve in shut {
    left.has(valve) or any view: JobView { view.shows(state, view.id) and view.to_open.has(valve) }
  }

  claim state.network.layout.is_cut_off(left, state.board.jobs[id].pipe)

  calling_back_is_enough(state.board, state.network.value, shut, left, id)
}
