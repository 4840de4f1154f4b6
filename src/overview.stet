// The routes that show the jobs, past and present, and the outage.
import json { Json }
import server/http { Request, SignedIn }
import server/verbs { Verbs }
import ./state { database }
import ./views { JobView, OutageView }

pub fn add_routes(edit router: http.Router<Text>) {
  router.read("GET /jobs", list_jobs)
  router.read("GET /jobs/:id", show_job)
  router.read("GET /history", list_history)
  router.read("GET /outage", show_outage)
}

data JobsView is Json { jobs: List<JobView> }

fn list_jobs(_: SignedIn<Text>, request: Request) -> JobsView {
  database.read(request, state => {
    JobsView { jobs: views.jobs_in_brief(state, state.board.jobs.keys().sorted()) }
  })
}

fn show_job(_: SignedIn<Text>, request: Request, id: Str) -> JobView {
  database.read(request, state => views.job(state, id))
}

type PageSize = Int where 1 <= it <= 200
data WantedPage is http.Query { from: Text = "", limit: PageSize = 50 }
data HistoryView is Json { jobs: List<JobView>, next: Text? }

// Every job, whether or not it has ended, with the newest first.
fn list_history(_: SignedIn<Text>, request: Request, wanted: WantedPage) -> HistoryView {
  database.read(request, state => {
    rows = state.records.all().reversed()
    page = rows.page(wanted.from, wanted.limit, (id, _) => Text(id))
    HistoryView { jobs: views.jobs_in_brief(state, page.items), next: page.next }
  })
}

fn show_outage(_: SignedIn<Text>, request: Request) -> OutageView {
  database.read(request, state => views.outage(state))
}
