// The network as a planner writes it down, with everything called by its name.
import json { Json }

pub type Name = Text where 1 <= it.size <= 64, "must have 1 to 64 bytes"
pub type Households = Int where 0 <= it <= 100_000_000

// A pipe runs between two junctions, which exist by being named here.
pub data Pipe { id: Name, from: Name, to: Name }

// A valve sits on a pipe, at the end that meets the junction `at`.
pub data Valve { id: Name, pipe: Name, at: Name }

// `protected` has no default, so that a hospital can't lose its protection by a slip.
pub data Building { id: Name, pipe: Name, households: Households, protected: Bool }

pub type Pipes = List<Pipe> where it.size <= 5_000, "can have at most 5,000 pipes"
pub type Buildings = List<Building> where it.size <= 20_000, "can have at most 20,000 buildings"

pub data Drawing {
  pipes: Pipes,
  valves: List<Valve>,
  sources: List<Name>,  // The junctions where water comes in.
  buildings: Buildings,
  household_limit: Households,  // How many may be without water at once.
}

pub Drawing is Json

pub fn Drawing.blank() -> Drawing {
  Drawing { pipes: [], valves: [], sources: [], buildings: [], household_limit: 0 }
}
