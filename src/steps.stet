// The routes by which a crew takes its job from the first valve to the last.
import error
import json { Json }
import server/http { Request, Response, SignedIn }
import server/saved_state { Tx }
import server/verbs { Verbs }
import ./accounts { planner_role }
import ./board { Board, Refusal }
import ./drawing { Name }
import ./refusals { Explanation }
import ./state { database, State }
import ./views { JobView }

pub fn add_routes(edit router: http.Router<Text>) {
  router.write("POST /jobs/:id/shut", confirm_shut)
  router.write("POST /jobs/:id/stuck", report_stuck)
  router.write("POST /jobs/:id/dig", clear_to_dig)
  router.write("POST /jobs/:id/finish", finish)
  router.write("POST /jobs/:id/postpone", postpone)
  router.write("POST /jobs/:id/cancel", cancel)
  router.write("POST /jobs/:id/open", confirm_open)
}

// Who may take a step. A planner may act for a crew, such as one that has left, but can't cancel
// for it, since only the crew knows what it has turned.
type Taker = crew_or_planner | crew_alone

// Every step on a job begins here.
fn begin_step(state: State, edit tx: Tx, id: Str, taker: Taker = :crew_or_planner) {
  record = error.found(state.records.get(id))
  if record.crew_id != tx.user_id {
    if tx.role < planner_role {
      fail error.forbidden("this is another crew's job", code: "not_your_job")
    }

    if taker is :crew_alone { fail Refusal.not_claimant }
  }

  // A clearance or a list of valves goes out of date, so a repeated request mustn't get it again.
  tx.mark_response_secret()

  // Short of room or not, a stuck valve has to withdraw clearances, and the water has to come back.
  tx.allow_when_full()
}

data OfValve is Json { valve: Name }

fn confirm_shut(caller: SignedIn<Text>, request: Request, id: Str, body: OfValve) -> Response {
  claim before Board.confirm_shut(_, job, valve) { job == id and valve == body.valve }
  claim before Board.confirm_called_back(_, _, job, valve) { job == id and valve == body.valve }

  database.write(request, caller, (state, tx) => refusals.answering(() => {
    begin_step(state, edit tx, id)
    if state.board.is_reopening(id) {
      state.board.confirm_called_back(state.network.value, id, body.valve)
      state.try_halted_jobs()  // The valve is no longer released, so a plan may use it.
    } else {
      state.board.confirm_shut(id, body.valve)
    }

    http.json_of(200, views.job(state, id))
  }))
}

data StuckReply is Json { result: Text, obstacle: Explanation?, job: JobView }

fn report_stuck(caller: SignedIn<Text>, request: Request, id: Str, body: OfValve) -> Response {
  claim before Board.report_stuck(_, _, job, valve) { job == id and valve == body.valve }

  database.write(request, caller, (state, tx) => refusals.answering(() => {
    begin_step(state, edit tx, id)
    spec earlier = state.board
    fallback = state.board.report_stuck(state.network.value, id, body.valve)
    if fallback is :postponed(_) { state.record_outcome(id, :postponed) }

    // A plan goes around a stuck valve, and may then be clear of what was in its way.
    spec untried = state.board
    state.try_halted_jobs()
    proof board.trying_halted_jobs_spoils_nothing(
      earlier, untried, state.board, state.network.value,
    )
    job = views.job(state, id)
    http.json_of(200, match fallback {
      :widened => StuckReply { result: "widened", obstacle: none, job }
      :postponed(why) => StuckReply { result: "postponed", obstacle: refusals.explain(why), job }
      :halted(why) => StuckReply { result: "halted", obstacle: refusals.explain(why), job }
      :recorded => StuckReply { result: "recorded", obstacle: none, job }
    })
  }))
}

fn clear_to_dig(caller: SignedIn<Text>, request: Request, id: Str) -> Response {
  claim before Board.clear_to_dig(_, job) { job == id }

  database.write(request, caller, (state, tx) => refusals.answering(() => {
    begin_step(state, edit tx, id)
    state.board.clear_to_dig(id)
    http.json_of(200, views.job(state, id))
  }))
}

// A job that has been cleared to dig can't end as cancelled.
type OutcomeOfDigging = renewed | postponed
data Ending is Json { outcome: OutcomeOfDigging }

fn finish(caller: SignedIn<Text>, request: Request, id: Str, ending: Ending) -> Response {
  claim before Board.finish(_, _, job) { job == id }

  database.write(request, caller, (state, tx) => refusals.answering(() => {
    begin_step(state, edit tx, id)
    state.board.finish(state.network.value, id)
    state.record_outcome(id, match ending.outcome {
      :renewed => :renewed
      :postponed => :postponed
    })

    http.json_of(200, views.job(state, id))
  }))
}

fn postpone(caller: SignedIn<Text>, request: Request, id: Str) -> Response {
  claim before Board.postpone(_, _, job) { job == id }

  database.write(request, caller, (state, tx) => refusals.answering(() => {
    begin_step(state, edit tx, id)
    state.board.postpone(state.network.value, id)
    state.record_outcome(id, :postponed)
    http.json_of(200, views.job(state, id))
  }))
}

fn cancel(caller: SignedIn<Text>, request: Request, id: Str) -> Response {
  claim before Board.cancel(_, job) { job == id }

  database.write(request, caller, (state, tx) => refusals.answering(() => {
    begin_step(state, edit tx, id, :crew_alone)
    state.board.cancel(id)
    state.record_outcome(id, :cancelled)
    state.try_halted_jobs()  // The job's valves no longer count as shut.
    http.json_of(200, views.job(state, id))
  }))
}

fn confirm_open(caller: SignedIn<Text>, request: Request, id: Str, body: OfValve) -> Response {
  claim before Board.confirm_open(_, job, valve) { job == id and valve == body.valve }

  database.write(request, caller, (state, tx) => refusals.answering(() => {
    begin_step(state, edit tx, id)
    state.board.confirm_open(id, body.valve)
    state.try_halted_jobs()  // The valve is now neither shut nor released.
    http.json_of(200, views.job(state, id))
  }))
}
