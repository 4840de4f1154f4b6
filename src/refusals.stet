// How the board's refusals are worded for clients.
import error
import json { Json }
import server/http { Response }
import ./board { Obstacle, Refusal, max_boundary_valves }

// The server's usual error, with a field for whatever is in the way.
pub data Explanation {
  error: Text,
  message: Text,
  valve: Text? = none,
  building: Text? = none,
  buildings: List<Text>? = none,
  households: Int? = none,
}

pub Explanation is Json

pub fn explain(obstacle: Obstacle) -> Explanation {
  match obstacle {
    :no_isolation => Explanation {
      error: "no_isolation",
      message: "no working valves separate the section from a source",
    }
    :too_many_valves => Explanation {
      error: "too_many_valves",
      message: "the section's boundary has more than {max_boundary_valves} valves",
    }
    :valve_being_opened(valve) => Explanation {
      error: "valve_being_opened",
      message: "another crew has been told to open a valve that the section needs",
      valve,
    }
    :harm(:protected_building(buildings)) => Explanation {
      error: "protected_building",
      message: "a protected building would lose water",
      building: buildings.first(),
      buildings,
    }
    :harm(:too_many_households(households)) => Explanation {
      error: "too_many_households",
      message: "more households would be without water than the limit allows",
      households,
    }
  }
}

// Both reasons for refusing a cancellation have the same code, and differ in their messages.
fn code_of(refusal: Refusal) -> Text {
  if refusal is :not_claimant { Refusal.cannot_cancel.name } else { refusal.name }
}

// Runs the body of a change, and answers 409 if the board refuses. The change then saves nothing.
pub inline fn answering(body: fn() -> Response fails Obstacle | Refusal | error.Error) -> Response {
  body() catch e {
    explanation = match e {
      Obstacle(obstacle) => explain(obstacle)
      Refusal(refusal) => Explanation { error: code_of(refusal), message: refusal.message }
      error.Error(other) => fail other
    }

    http.json(409, json.encode(explanation))
  }
}
