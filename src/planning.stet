// The routes by which a planner keeps the network, its stuck valves and the sections to renew.
import error
import json { Json }
import server/http { Request, Response, SignedIn, Staff }
import server/verbs { Verbs }
import ./board { Board }
import ./drawing { Drawing, Name }
import ./network { Network }
import ./refusals
import ./state { database }

pub fn add_routes(edit router: http.Router<Text>) {
  router.read("GET /sections", list_sections)
  router.read("GET /stuck-valves", list_stuck_valves)
  router.write("POST /repairs", record_repair)
  router.with(http.Options { max_body: 10 << 20, cpu: 2s }, group => {
    group.read("GET /network", show_network)

    // allow(mass-assignment): every field of a drawing is the planner's to set.
    group.write("PUT /network", set_network)
    group.write("PUT /sections", set_sections)
  })
}

fn show_network(_: SignedIn<Text>, request: Request) -> Drawing {
  database.read(request, state => state.drawing.value)
}

fn set_network(planner: Staff<Text>, request: Request, drawing: Drawing) -> Response {
  network = Frozen.of(Network.of(drawing))
  database.write(request, planner, (state, _) => refusals.answering(() => {
    if not state.sections.all(section => network.pipe_parts.has(section)) {
      fail error.conflict("a pipe that's listed for renewal is missing", code: "section_listed")
    }

    state.board.check_new_network(state.network.value, network.value)
    state.drawing = Frozen.of(drawing)
    state.network = network
    state.try_halted_jobs()  // The new buildings or limit may allow more.
    http.empty(204)
  }))
}

type SectionNames = List<Name> where it.size <= 1_000, "can have at most 1,000 sections"
data NewSections is Json { sections: SectionNames }

fn set_sections(planner: Staff<Text>, request: Request, new: NewSections) -> Response {
  database.write(request, planner, (state, _) => {
    var sections = Set<Text>()
    for i, section in new.sections {
      if not state.network.pipe_parts.has(section) { fail bad_section(i, "isn't a pipe") }
      if not sections.add(section) { fail bad_section(i, "is listed twice") }
    }

    state.sections = sections.into_list()
    http.empty(204)
  })
}

fn bad_section(index: Int, reason: error.Sentence) -> error.Error {
  error.with_field(error.bad_request(reason, code: "bad_section"), "sections[{index}]")
}

data SectionView { section: Text, job: Text? }
SectionView is Json { writes_null = true }
data SectionsView is Json { sections: List<SectionView> }

fn list_sections(_: SignedIn<Text>, request: Request) -> SectionsView {
  database.read(request, state => {
    sections = state.sections.map(section => {
      SectionView { section, job: state.board.job_on(state.network.pipe_parts[section]) }
    })

    SectionsView { sections }
  })
}

data ValvesView is Json { valves: List<Text> }

fn list_stuck_valves(_: SignedIn<Text>, request: Request) -> ValvesView {
  database.read(request, state => ValvesView { valves: state.board.stuck.keys().sorted() })
}

data Repair is Json { valve: Name }

fn record_repair(planner: Staff<Text>, request: Request, repair: Repair) -> Response {
  claim before Board.mark_repaired(_, valve) { valve == repair.valve }

  database.write(request, planner, (state, _) => refusals.answering(() => {
    state.board.mark_repaired(repair.valve)
    state.try_halted_jobs()  // A plan may use the valve again.
    http.empty(204)
  }))
}
