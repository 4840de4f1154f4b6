// A network that the tests share.
import ./drawing { Building, Drawing, Pipe, Valve }

// A ring main with a source at W, a valve at each end of each pipe, and one dead end. A valve is
// named for its pipe and its junction, as in "north-A".
//
//     W --west-- A --north-- B --lane-- D
//     |                      |
//     +--south-- C ---east---+
//
// The hospital is on east. The other pipes' households are 10, 20, 40 and 5, as listed below.
pub fn ring(household_limit: Int = 60) -> Drawing {
  pipes: List<Pipe> = [
    Pipe { id: "west", from: "W", to: "A" },
    Pipe { id: "north", from: "A", to: "B" },
    Pipe { id: "east", from: "B", to: "C" },
    Pipe { id: "south", from: "C", to: "W" },
    Pipe { id: "lane", from: "B", to: "D" },
  ]

  var valves = List<Valve>()
  for pipe in pipes {
    for at in [pipe.from, pipe.to] {
      valves.push(Valve { id: "{pipe.id}-{at}", pipe: pipe.id, at })
    }
  }

  buildings: List<Building> = [
    Building { id: "west flats", pipe: "west", households: 10, protected: false },
    Building { id: "north flats", pipe: "north", households: 20, protected: false },
    Building { id: "hospital", pipe: "east", households: 0, protected: true },
    Building { id: "south tower", pipe: "south", households: 40, protected: false },
    Building { id: "lane houses", pipe: "lane", households: 5, protected: false },
  ]

  Drawing { pipes, valves, sources: ["W"], buildings, household_limit }
}
