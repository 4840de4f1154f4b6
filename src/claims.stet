// The routes by which crews ask for work, and see what's under way.
import error
import json { Json }
import server/http { Request, Response, SignedIn }
import server/verbs { Verbs }
import ./drawing { Name }
import ./refusals { Explanation }
import ./state { database, JobRecord, State }
import ./views { JobView, Outage }

pub fn add_routes(edit router: http.Router<Text>) {
  router.read("GET /plan", show_plan)
  router.write("POST /jobs", claim_job)
  router.read("GET /jobs", list_jobs)
  router.read("GET /jobs/:id", show_job)
  router.read("GET /history", list_history)
  router.read("GET /outage", show_outage)
}

fn listed_pipe(state: State, section: Str) -> Size {
  if not state.sections.has(section) {
    fail error.not_found("that section isn't listed for renewal")
  }

  state.network.pipe_parts[section]
}

data WantedPlan is http.Query { section: Name }

// Shows what a claim would get now, and saves nothing.
fn show_plan(_: SignedIn<Text>, request: Request, wanted: WantedPlan) -> Response {
  database.read(request, state => refusals.answering(() => {
    boundary = state.board.plan_new_job(state.network.value, listed_pipe(state, wanted.section))
    http.json_of(200, views.plan(state, wanted.section, boundary))
  }))
}

// With no section, the crew gets the most urgent one that can be granted.
data Claim is Json { section: Name? }

fn claim_job(crew: SignedIn<Text>, request: Request, wanted: Claim) -> Response {
  found = if wanted.section is none { search_for_work(request) } else { none }

  database.write(request, crew, (state, tx) => refusals.answering(() => {
    section = wanted.section
      else still_available(state, found)
      else fail error.conflict("no listed section can be claimed now", code: "no_work")

    id = tx.new_id()
    state.board.grant(state.network.value, id, listed_pipe(state, section))
    member = tx.members.get(tx.user_id) else panic("a removed member's write is refused")
    state.records.insert(id, JobRecord {
      section,
      crew_id: member.id,
      crew_name: member.name,
      claimed_at: tx.now,
    })

    // Instructions about valves go out of date, so a repeated request mustn't be sent them again.
    tx.mark_response_secret()
    http.json_of(201, views.job(state, id))
  }))
}

fn search_for_work(request: Request) -> Text? {
  database.read(request, state => most_urgent(state))
}

fn first_available(state: State, sections: [Text]) -> Text? {
  pipes = sections.map(section => state.network.pipe_parts[section])
  state.network.layout.pipes[try state.board.first_available(state.network.value, pipes)]
}

fn most_urgent(state: State) -> Text? { first_available(state, state.sections) }

// If another crew has got in first, the search is made again.
fn still_available(state: State, found: Text?) -> Text? {
  section = try found
  first_available(state, state.sections.filter(listed => listed == section)) else most_urgent(state)
}

data JobsView is Json { jobs: List<JobView> }

fn list_jobs(_: SignedIn<Text>, request: Request) -> JobsView {
  database.read(request, state => {
    JobsView { jobs: state.board.jobs.keys().sorted().map(id => views.job_in_brief(state, id)) }
  })
}

type PageSize = Int where 1 <= it <= 200
data WantedPage is http.Query { from: Text = "", limit: PageSize = 50 }
data HistoryView is Json { jobs: List<JobView>, next: Text? }

// Every job, whether or not it has ended, with the newest first.
fn list_history(_: SignedIn<Text>, request: Request, wanted: WantedPage) -> HistoryView {
  database.read(request, state => {
    rows = state.records.all().reversed()
    page = rows.page(wanted.from, wanted.limit, (id, _) => views.job_in_brief(state, id))
    HistoryView { jobs: page.items, next: page.next }
  })
}

fn show_job(_: SignedIn<Text>, request: Request, id: Str) -> JobView {
  database.read(request, state => views.job(state, id))
}

fn show_outage(_: SignedIn<Text>, request: Request) -> Outage {
  database.read(request, state => views.outage(state))
}
