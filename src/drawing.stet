// The network as a planner writes it down, with everything called by its name.
import json { Json }
import ./bypass { Bypasses }

pub type Name = Text where 1 <= it.size <= 64, "must have 1 to 64 bytes"
pub type Households = Int where 0 <= it <= 100_000_000

// A pipe runs between two junctions, which exist by being named here.
pub data Pipe { id: Name, from: Name, to: Name }

// A valve sits on a pipe, at the end that meets the junction `at`.
pub data Valve { id: Name, pipe: Name, at: Name }

// `protected` has no default, so that a hospital can't lose its protection by a slip.
pub data Building { id: Name, pipe: Name, households: Households, protected: Bool }

pub type Pipes = List<Pipe> where it.size <= 5_000, "can have at most 5,000 pipes"
pub type Buildings = List<Building> where it.size <= 20_000, "can have at most 20,000 buildings"

pub data Drawing {
  pipes: Pipes,
  valves: List<Valve>,
  sources: List<Name>,  // The junctions where water comes in.
  buildings: Buildings,
  household_limit: Households,  // How many may be without water at once.
}

pub Drawing is Json

pub fn Drawing.blank() -> Drawing {
  Drawing { pipes: [], valves: [], sources: [], buildings: [], household_limit: 0 }
}

// Rules 1 and 2 follow, in the planner's own names. Nothing here depends on how a search numbers
// the pipes.

pub spec data Area { pipes: SpecSet<Text>, junctions: SpecSet<Text> }

// A pipe is without water if it's in an area that shut valves enclose, with no source inside.
pub spec fn Drawing.is_cut_off(self, shut: Set<Text>, pipe: Text) -> Bool {
  any area: Area { area.pipes.has(pipe) and @cuts_off(shut, area) }
}

pub spec fn Drawing.cuts_off(self, shut: Set<Text>, area: Area) -> Bool {
  (every source in @sources { not area.junctions.has(source) }) and every pipe in @pipes {
    @holds(shut, area, pipe.id, pipe.from) and @holds(shut, area, pipe.id, pipe.to)
  }
}

// No water crosses the edge of the area at this end of the pipe.
pub spec fn Drawing.holds(self, shut: Set<Text>, area: Area, pipe: Text, end: Text) -> Bool {
  area.pipes.has(pipe) == area.junctions.has(end) or any valve in @valves {
    valve.pipe == pipe and valve.at == end and shut.has(valve.id)
  }
}

// A building has water if its own pipe does, or the feed of one of its connected bypasses.
pub spec fn Drawing.is_without_water(
  self,
  bypasses: Bypasses,
  shut: Set<Text>,
  building: Building,
) -> Bool {
  @is_cut_off(shut, building.pipe) and every _, bypass in bypasses {
    if bypass.building == building.id and bypass.stage is :connected {
      @is_cut_off(shut, bypass.feed)
    }
  }
}

pub spec fn Drawing.households_cut_off(self, bypasses: Bypasses, shut: Set<Text>) -> Int {
  @buildings.sum(building => if @is_without_water(bypasses, shut, building) {
    building.households
  } else {
    0
  })
}

pub spec fn Drawing.is_harmless(self, bypasses: Bypasses, shut: Set<Text>) -> Bool {
  (every building in @buildings {
    if building.protected { not @is_without_water(bypasses, shut, building) }
  }) and @households_cut_off(bypasses, shut) <= @household_limit
}
