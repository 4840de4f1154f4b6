// The networks that the tests share, and a short way to name their valves.
import json
import ./drawing { Building, Drawing, Pipe, Valve }

// The names are separated by spaces.
pub fn valve_set(names: Str) -> Set<Text> { Set.of(names.words().map(name => Text(name))) }

// A ring main with a source at W, a valve at each end of each pipe, and one dead end. A valve is
// named for its pipe and its junction, as in "north-A".
//
//     W --west-- A --north-- B --lane-- D
//     |                      |
//     +--south-- C ---east---+
//
// The hospital is on east. The other pipes' households are 10, 20, 40 and 5, as listed below.
pub fn ring_and_lane(household_limit: Int = 60) -> Drawing {
  pipes: List<Pipe> = [
    Pipe { id: "west", from: "W", to: "A" },
    Pipe { id: "north", from: "A", to: "B" },
    Pipe { id: "east", from: "B", to: "C" },
    Pipe { id: "south", from: "C", to: "W" },
    Pipe { id: "lane", from: "B", to: "D" },
  ]

  var valves = List<Valve>()
  for pipe in pipes {
    for at in [pipe.from, pipe.to] {
      valves.push(Valve { id: "{pipe.id}-{at}", pipe: pipe.id, at })
    }
  }

  buildings: List<Building> = [
    Building { id: "west flats", pipe: "west", households: 10, protected: false },
    Building { id: "north flats", pipe: "north", households: 20, protected: false },
    Building { id: "hospital", pipe: "east", households: 0, protected: true },
    Building { id: "south tower", pipe: "south", households: 40, protected: false },
    Building { id: "lane houses", pipe: "lane", households: 5, protected: false },
  ]

  Drawing { pipes, valves, sources: ["W"], buildings, household_limit }
}

// That ring without north's valve at A, so that north and west share the valve west-A.
pub fn ring_with_a_shared_valve() -> Drawing {
  var drawing = ring_and_lane()
  drawing.valves.retain(valve => valve.id != "north-A")
  drawing
}

// That ring with no valve at A, so that west and north have the same boundary.
pub fn ring_with_a_shared_zone() -> Drawing {
  var drawing = ring_and_lane()
  drawing.valves.retain(valve => valve.at != "A")
  drawing
}

// That ring's lane goes on, as B --lane-- D --alley-- E --mews-- F.
pub fn ring_with_a_long_lane() -> Drawing {
  var drawing = ring_and_lane()
  for pipe in [Pipe { id: "alley", from: "D", to: "E" }, Pipe { id: "mews", from: "E", to: "F" }] {
    drawing.pipes.push(pipe)
    for at in [pipe.from, pipe.to] {
      drawing.valves.push(Valve { id: "{pipe.id}-{at}", pipe: pipe.id, at })
    }
  }

  drawing
}

const example: [u8] = embed "../examples/ring.json"

// README.md's ring. Its valves V1 to V5 go round from W, and 中央病院 is on east, between V3 and
// V4.
pub fn readme_ring(household_limit: Int = 60) -> Drawing {
  Drawing { ..json.decode<Drawing>(example), household_limit }
}

pub const hospital = "中央病院"  // The one on README.md's ring.

// Three branches from a source at W. Each pipe but b3 has a valve at its left end, such as "VA1",
// and the households that are shown. Nothing is protected.
//
//     W --a1 (20)-- A --a2 (10)-- A2
//     W --b1 (20)-- B --b2 (10)-- B2 --b3-- B3
//     W --c (20)--- C
pub fn branches(household_limit: Int = 40) -> Drawing {
  var drawing = Drawing { ..Drawing.blank(), sources: ["W"], household_limit }
  for (id, from, to, households) in [
    ("a1", "W", "A", 20),
    ("a2", "A", "A2", 10),
    ("b1", "W", "B", 20),
    ("b2", "B", "B2", 10),
    ("c", "W", "C", 20),
  ] {
    drawing.pipes.push(Pipe { id, from, to })
    drawing.valves.push(Valve { id: "V{id.upper_ascii()}", pipe: id, at: from })
    drawing.buildings.push(Building { id: "{id} flats", pipe: id, households, protected: false })
  }

  drawing.pipes.push(Pipe { id: "b3", from: "B2", to: "B3" })
  drawing
}

// Pipes p0, p1… in a line from the source, with the valves V0, V1… at their ends nearer to it.
pub fn line(length: Int = 4) -> Drawing {
  var drawing = Drawing { ..Drawing.blank(), sources: ["J0"] }
  for i in 0..length {
    drawing.pipes.push(Pipe { id: "p{i}", from: "J{i}", to: "J{i + 1}" })
    drawing.valves.push(Valve { id: "V{i}", pipe: "p{i}", at: "J{i}" })
  }

  drawing
}
