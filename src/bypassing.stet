// The routes by which a bypass is ordered, laid, reported failed and taken away again.
import error
import json { Json }
import server/http { Request, Response, SignedIn, Staff }
import server/saved_state { Tx }
import server/verbs { Verbs }
import ./board { Board }
import ./bypass { Stage }
import ./refusals
import ./state { database, State }

pub fn add_routes(edit router: http.Router<Text>) {
  router.read("GET /bypasses", list)
  router.write("POST /bypasses", order)
  router.write("POST /bypasses/:id/connect", connect)
  router.write("POST /bypasses/:id/fail", report_failure)
  router.write("POST /bypasses/:id/release", release)
  router.write("POST /bypasses/:id/remove", remove)
}

data BypassView is Json { id: Text, building: Text, feed: Text, stage: Stage }
data BypassesView is Json { bypasses: List<BypassView> }

fn view(state: State, id: Str) -> BypassView {
  bypass = state.board.bypasses[id]
  BypassView { id, building: bypass.building, feed: bypass.feed, stage: bypass.stage }
}

// Ids sort in the order that they were made.
fn list(_: SignedIn<Text>, request: Request) -> BypassesView {
  database.read(request, state => {
    BypassesView { bypasses: state.board.bypasses.keys().sorted().map(id => view(state, id)) }
  })
}

data Order is Json { building: Text, feed: Text }

fn order(planner: Staff<Text>, request: Request, wanted: Order) -> Response {
  database.write(request, planner, (state, tx) => refusals.answering(() => {
    tap = state.network.tap_of(wanted.building) else fail bad_bypass("building", "isn't a building")
    feed = state.network.pipe_parts.get(wanted.feed) else fail bad_bypass("feed", "isn't a pipe")
    if feed == tap.part { fail bad_bypass("feed", "is the building's own pipe") }

    id = tx.new_id()
    state.board.order_bypass(id, wanted.building, wanted.feed)

    // A stage goes out of date, so a repeated request mustn't be sent it again.
    tx.mark_response_secret()
    http.json_of(201, view(state, id))
  }))
}

fn bad_bypass(field: Str, reason: error.Sentence) -> error.Error {
  error.with_field(error.bad_request(reason, code: "bad_bypass"), field)
}

// Every later step begins here. Like a job's, it isn't answered twice, and a full disk allows it.
fn begin_step(state: State, edit tx: Tx, id: Str) {
  if not state.board.bypasses.has(id) { fail error.not_found() }
  tx.mark_response_secret()
  tx.allow_when_full()
}

fn connect(caller: SignedIn<Text>, request: Request, id: Str) -> Response {
  claim before Board.connect_bypass(_, _, connected) { connected == id }

  database.write(request, caller, (state, tx) => refusals.answering(() => {
    begin_step(state, edit tx, id)
    state.board.connect_bypass(state.network.value, id)
    state.try_halted_jobs()  // The building may no longer be in a plan's way.
    http.json_of(200, view(state, id))
  }))
}

fn report_failure(caller: SignedIn<Text>, request: Request, id: Str) -> Response {
  claim before Board.fail_bypass(_, failed) { failed == id }

  database.write(request, caller, (state, tx) => refusals.answering(() => {
    begin_step(state, edit tx, id)
    state.board.fail_bypass(id)
    http.json_of(200, view(state, id))
  }))
}

fn release(planner: Staff<Text>, request: Request, id: Str) -> Response {
  claim before Board.release_bypass(_, _, released) { released == id }

  database.write(request, planner, (state, tx) => refusals.answering(() => {
    begin_step(state, edit tx, id)
    state.board.release_bypass(state.network.value, id)
    http.json_of(200, view(state, id))
  }))
}

fn remove(caller: SignedIn<Text>, request: Request, id: Str) -> Response {
  claim before Board.remove_bypass(_, removed) { removed == id }

  database.write(request, caller, (state, tx) => refusals.answering(() => {
    begin_step(state, edit tx, id)
    state.board.remove_bypass(id)
    http.empty(204)
  }))
}
