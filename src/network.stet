// A drawing that has been checked, and put in the form that searches need.
import error
import ./drawing { Drawing, Households }
import ./layout { Joint, Layout }

// A building, and the part that it draws its water from.
pub data Tap { building: Text, part: Size, households: Households, is_protected: Bool }

pub data Network {
  layout: Layout = Layout {},
  pipe_parts: Map<Text, Size> = Map(),
  valves: Set<Text> = Set(),
  taps: List<Tap> = [],
  household_limit: Households = 0,
} where every tap in taps { tap.part < layout.part_count() }

// Fails with a 400 that names the first field that doesn't make sense.
pub fn Network.of(drawing: Drawing) -> Network {
  var pipe_parts = Map<Text, Size>()
  for i, pipe in drawing.pipes {
    if pipe_parts.has(pipe.id) { fail invalid("pipes[{i}].id", "is used twice") }
    if pipe.from == pipe.to {
      fail invalid("pipes[{i}].to", "must differ from the other end")
    }

    pipe_parts[pipe.id] = i
  }

  layout = lay_out(drawing, pipe_parts)

  // This is most likely a misspelled junction, and plans that were made from it would be wrong.
  if layout.dry_parts(Set()).find(true) is some(i) {
    fail invalid("pipes[{i}]", "has no route to a source")
  }

  Network {
    layout,
    pipe_parts,
    valves: Set.of(layout.joints.filter_map(joint => joint.valve)),
    taps: taps_of(drawing, pipe_parts),
    household_limit: drawing.household_limit,
  }
}

fn invalid(field: Str, reason: error.Sentence) -> error.Error {
  error.with_field(error.bad_request(reason, code: "bad_network"), field)
}

fn lay_out(drawing: Drawing, pipe_parts: Map<Text, Size>) -> Layout {
  var junction_parts = Map<Text, Size>(), joints = List<Joint>()
  var joints_at = List.filled(drawing.pipes.size, List<Size>())
  for pipe, drawn in drawing.pipes {
    for end in [drawn.from, drawn.to] {
      junction = junction_parts.get_or_insert(end, joints_at.size)
      if junction == joints_at.size { joints_at.push([]) }
      joints_at[pipe].push(joints.size)
      joints_at[junction].push(joints.size)
      joints.push(Joint { pipe, junction, valve: none })
    }
  }

  var valve_ids = Set<Text>()
  for i, valve in drawing.valves {
    if not valve_ids.add(valve.id) { fail invalid("valves[{i}].id", "is used twice") }
    pipe = pipe_parts.get(valve.pipe) else fail invalid("valves[{i}].pipe", "isn't a pipe")
    junction = junction_parts.get(valve.at)
    at = joints_at[pipe].first_where(each => joints[each].junction == junction)
      else fail invalid("valves[{i}].at", "isn't an end of the valve's pipe")
    if joints[at].valve is not none { fail invalid("valves[{i}].at", "already has a valve") }
    joints[at].valve = valve.id
  }

  var sources = Set<Size>()
  for i, source in drawing.sources {
    sources.add(junction_parts.get(source) else fail invalid("sources[{i}]", "isn't a junction"))
  }

  Layout {
    pipes: drawing.pipes.map(pipe => pipe.id),
    joints,
    joints_at,
    sources: sources.into_list(),
  }
}

fn taps_of(drawing: Drawing, pipe_parts: Map<Text, Size>) -> List<Tap> {
  var taps = List<Tap>(), ids = Set<Text>()
  for i, building in drawing.buildings {
    if not ids.add(building.id) { fail invalid("buildings[{i}].id", "is used twice") }
    taps.push(Tap {
      building: building.id,
      part: pipe_parts.get(building.pipe) else fail invalid("buildings[{i}].pipe", "isn't a pipe"),
      households: building.households,
      is_protected: building.protected,
    })
  }

  taps
}
