// The routes by which crews look at a plan, and claim a section.
import error
import json { Json }
import server/http { Request, Response, SignedIn }
import server/saved_state { Tx }
import server/verbs { Verbs }
import ./drawing { Name }
import ./refusals
import ./state { database, JobRecord, State }
import ./views

pub fn add_routes(edit router: http.Router<Text>) {
  router.read("GET /plan", show_plan)
  router.write("POST /jobs", claim_job)
}

fn listed_pipe(state: State, section: Str) -> Size {
  if not state.sections.has(section) {
    fail error.not_found("that section isn't listed for renewal")
  }

  state.network.pipe_parts[section]
}

data WantedPlan is http.Query { section: Name, with_ordered: Bool = false }

// Shows what a claim would get now, or once the ordered and failed bypasses are connected.
fn show_plan(_: SignedIn<Text>, request: Request, wanted: WantedPlan) -> Response {
  database.read(request, state => refusals.answering(() => {
    (network, pipe) = (state.network.value, listed_pipe(state, wanted.section))
    board = if wanted.with_ordered {
      state.board.with_ordered_and_failed_connected(network)
    } else {
      state.board
    }

    http.json_of(200, views.plan(network, board, wanted.section, board.plan_new_job(network, pipe)))
  }))
}

// With no section, the crew gets the most urgent one that can be granted.
data Claim is Json { section: Name? }

fn claim_job(crew: SignedIn<Text>, request: Request, wanted: Claim) -> Response {
  section = wanted.section else return claim_any(crew, request)
  database.write(request, crew, (state, tx) => grant(edit state, edit tx, section))
}

// If another crew gets in between the search and the change, the search goes on from there.
fn claim_any(crew: SignedIn<Text>, request: Request) -> Response {
  var found: Text? = none
  loop {
    found = search_for_work(request, found)
    return database.write(request, crew, (state, tx) => {
      section =
        found else fail error.conflict("no listed section can be claimed now", code: "no_work")
      if not is_available(state, section) {
        tx.rollback()  // This lets the request write again.
        fail error.conflict(code: "overtaken")
      }

      grant(edit state, edit tx, section)
    }) catch error.Error { code: "overtaken", .. } {
      continue
    }
  }
}

// Returns the first section that can be granted, going once around the list from `start`.
fn search_for_work(request: Request, start: Text?) -> Text? {
  database.read(request, state => {
    at = state.sections.find_where(section => section == start) else 0
    sections = state.sections[at..] + state.sections[..at]
    pipes = sections.map(section => state.network.pipe_parts[section])
    some(state.network.layout.pipes[try state.board.first_available(state.network.value, pipes)])
  })
}

fn is_available(state: State, section: Str) -> Bool {
  state.sections.has(section)
    and state.board.is_available(state.network.value, state.network.pipe_parts[section])
}

inline fn grant(edit state: State, edit tx: Tx, section: Str) -> Response {
  refusals.answering(() => {
    id = tx.new_id()
    state.board.grant(state.network.value, id, listed_pipe(state, section))
    member = tx.members.get(tx.user_id) else panic("a removed member's write is refused")
    state.records.insert(id, JobRecord {
      section,
      crew_id: member.id,
      crew_name: member.name,
      claimed_at: tx.now,
    })

    // Instructions about valves go out of date, so a repeated request mustn't be sent them again.
    tx.mark_response_secret()
    http.json_of(201, views.job(state, id))
  })
}
