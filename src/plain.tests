// Slow, plain answers about a town, written from the spec. They work on the drawing, and call none
// of the code that they check.
import json { Json }
import random { Rng }
import ./drawing { Building, Drawing, Pipe, Valve }

// A tree of pipes with a few loops added. Pipes are called P0, P1… and junctions J0, J1…
pub fn random_town(edit rng: Rng) -> Drawing {
  junction_count = 3 + rng.below(5)
  var town = Drawing { ..Drawing.blank(), sources: ["J0"], household_limit: rng.below(60) }
  if rng.below(2) == 0 { town.sources.push("J{junction_count - 1}") }
  for i in 0..junction_count + rng.below(4) {
    to = 1 + i % (junction_count - 1)
    pipe = Pipe { id: "P{i}", from: "J{rng.below(to)}", to: "J{to}" }
    town.valves.append(random_valves(pipe, edit rng))
    (households, protected) = (rng.below(9), rng.below(8) == 0)
    town.buildings.push(Building { id: "B{i}", pipe: pipe.id, households, protected })
    town.pipes.push(pipe)
  }

  town
}

// A long main with a few branches, which may close into a ring. Most pipes get their water through
// many others, and any may be shut off.
pub fn random_long_town(edit rng: Rng) -> Drawing {
  var town = Drawing { ..Drawing.blank(), sources: ["J0"], household_limit: 99 }
  for i in 0..7 {
    from = if i > 1 and rng.below(3) == 0 { i - 1 } else { i }
    to = if i == 6 and rng.below(4) == 0 { 0 } else { i + 1 }
    pipe = Pipe { id: "P{i}", from: "J{from}", to: "J{to}" }
    town.valves.append(random_valves(pipe, edit rng))
    town.buildings.push(Building { id: "B{i}", pipe: pipe.id, households: 1, protected: false })
    town.pipes.push(pipe)
  }

  town
}

fn random_valves(pipe: Pipe, edit rng: Rng) -> List<Valve> {
  [pipe.from, pipe.to]
    .filter(_ => rng.below(5) > 0)
    .map(at => Valve { id: "{pipe.id}-{at}", pipe: pipe.id, at })
}

// The pipes and junctions that are joined to the starts.
fn spread(town: Drawing, starts: [Text], shut: Set<Text>) -> Set<Text> {
  var joined = Set.of(starts), earlier_size = -1
  while joined.size != earlier_size {
    earlier_size = joined.size
    for pipe in town.pipes {
      for end in [pipe.from, pipe.to] {
        is_blocked = town.valves.any(it => it.pipe == pipe.id and it.at == end and shut.has(it.id))
        if not is_blocked and (joined.has(pipe.id) or joined.has(end)) {
          joined.add(pipe.id)
          joined.add(end)
        }
      }
    }
  }

  joined
}

pub fn wet(town: Drawing, shut: Set<Text>) -> Set<Text> {
  spread(town, town.sources.map(source => Text(source)), shut)
}

// A bypass that's connected.
pub data Hose { building: Text, feed: Text }

fn has_water(building: Building, hoses: [Hose], wet_pipes: Set<Text>) -> Bool {
  wet_pipes.has(building.pipe)
    or hoses.any(it => it.building == building.id and wet_pipes.has(it.feed))
}

pub fn dry_buildings(town: Drawing, hoses: [Hose], shut: Set<Text>) -> List<Building> {
  supplied = wet(town, shut)
  town.buildings.filter(building => not has_water(building, hoses, supplied))
}

pub fn is_acceptable(town: Drawing, hoses: [Hose], shut: Set<Text>) -> Bool {
  dry = dry_buildings(town, hoses, shut)
  not dry.any(it => it.protected) and dry.sum(it => Int(it.households)) <= town.household_limit
}

// A job answers for those that it would cut off alone, and those that would have water without it.
pub fn losses(town: Drawing, hoses: [Hose], own: Set<Text>, others: Set<Text>) -> List<Building> {
  (wet_if_alone, wet_without_it) = (wet(town, own), wet(town, others))
  dry_buildings(town, hoses, own.union(others))
    .filter(it => not has_water(it, hoses, wet_if_alone) or has_water(it, hoses, wet_without_it))
}

// The freed valves that a cut pipe keeps or calls back, since opening them all would flood it.
pub fn kept_for(town: Drawing, pipe: Str, shut: Set<Text>, freed: Set<Text>) -> Set<Text> {
  if wet(town, shut).has(pipe) or not wet(town, shut.difference(freed)).has(pipe) { return Set() }
  zone = spread(town, [Text(pipe)], shut)
  around = town.valves.filter(it => zone.has(it.pipe) != zone.has(it.at))
  Set.of(around.map(it => Text(it.id))).intersection(freed)
}

// A refusal as a client reads it, without its message.
pub data Reason {
  error: Text,
  valve: Text? = none,
  building: Text? = none,
  buildings: List<Text>? = none,
  households: Int? = none,
}

pub Reason is Json

// What the other jobs and the stuck reports say about the valves.
pub data Valves { held: Set<Text>, released: Set<Text>, stuck: Set<Text> }

// The nearest working valves around a pipe, and every true reason for refusing to shut them.
pub data Verdict { boundary: Set<Text>, reasons: List<Reason> }

pub fn harms(town: Drawing, hoses: [Hose], shut: Set<Text>) -> List<Reason> {
  dry = dry_buildings(town, hoses, shut)
  buildings = dry.filter(it => it.protected).map(it => Text(it.id))
  var reasons = List<Reason>()
  if buildings.first() is some(building) {
    reasons.push(Reason { error: "protected_building", building, buildings })
  }

  households = dry.sum(it => Int(it.households))
  if households > town.household_limit {
    reasons.push(Reason { error: "too_many_households", households })
  }

  reasons
}

pub fn judge(town: Drawing, hoses: [Hose], valves: Valves, pipe: Str) -> Verdict {
  if hoses.any(it => it.feed == pipe) {
    return Verdict { boundary: Set(), reasons: [Reason { error: "feeds_bypass" }] }
  }

  working = town.valves.filter(valve => not valves.stuck.has(valve.id))
  zone = spread(town, [Text(pipe)], Set.of(working.map(valve => Text(valve.id))))
  if town.sources.any(source => zone.has(source)) {
    return Verdict { boundary: Set(), reasons: [Reason { error: "no_isolation" }] }
  }

  boundary =
    Set.of(working.filter(it => zone.has(it.pipe) != zone.has(it.at)).map(it => Text(it.id)))
  clashes = boundary.intersection(valves.released)
    .map(valve => Reason { error: "valve_being_opened", valve })
  Verdict { boundary, reasons: clashes + harms(town, hoses, valves.held.union(boundary)) }
}
