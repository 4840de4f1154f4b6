// The routes by which a planner describes the network.
import server/http { Request, Response, SignedIn, Staff }
import server/verbs { Verbs }
import ./drawing { Drawing }
import ./network { Network }
import ./state { database }

pub fn add_routes(edit router: http.Router<Text>) {
  router.with(http.Options { max_body: 10 << 20, cpu: 2s }, group => {
    group.read("GET /network", show_network)

    // allow(mass-assignment): every field of a drawing is the planner's to set.
    group.write("PUT /network", set_network)
  })
}

fn show_network(_: SignedIn<Text>, request: Request) -> Drawing {
  database.read(request, state => state.drawing.value)
}

fn set_network(planner: Staff<Text>, request: Request, drawing: Drawing) -> Response {
  network = Frozen.of(Network.of(drawing))
  database.write(request, planner, (state, _) => {
    state.drawing = Frozen.of(drawing)
    state.network = network
    http.empty(204)
  })
}
