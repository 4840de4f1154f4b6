// A drawing that has been checked, and put in the form that searches need.
part network_rules

import error
import ./bypass { Bypass }
import ./drawing { Area, Building, Drawing, Households, Name, Pipe, Valve }
import ./layout { Joint, Layout }

// A building, and the part that it draws its water from.
pub data Tap { building: Text, part: Size, households: Households, is_protected: Bool }

pub data Network {
  layout: Layout = Layout {},
  pipe_parts: Map<Text, Size> = Map(),
  valves: Set<Text> = Set(),
  taps: List<Tap> = [],
  household_limit: Households = 0,
} where every tap in taps { tap.part < layout.part_count() }

// Fails with a 400 that names the first field that doesn't make sense.
pub fn Network.of(drawing: Drawing) -> Network {
  claim if succeeds { result.is_made_from(drawing) }

  pipe_parts = number_pipes(drawing)
  junction_parts = number_junctions(drawing)
  layout = lay_out(drawing, pipe_parts, junction_parts)

  // This is most likely a misspelled junction, and plans that were made from it would be wrong.
  if layout.dry_parts(Set()).find(true) is some(i) {
    fail invalid("pipes[{i}]", "has no route to a source")
  }

  Network {
    layout,
    pipe_parts,
    valves: Set.of(layout.joints.filter_map(joint => joint.valve)),
    taps: taps_of(drawing, pipe_parts),
    household_limit: drawing.household_limit,
  }
}

pub fn Network.tap_of(self, building: Str) -> Tap? {
  @taps.first_where(tap => tap.building == building)
}

pub fn Network.has_ends_of(self, bypass: Bypass) -> Bool {
  @pipe_parts.has(bypass.feed) and @taps.any(tap => tap.building == bypass.building)
}

fn invalid(field: Str, reason: error.Sentence) -> error.Error {
  error.with_field(error.bad_request(reason, code: "bad_network"), field)
}

fn number_pipes(drawing: Drawing) -> Map<Text, Size> {
  claim if succeeds { numbers_pipes(result, drawing) }

  var pipe_parts = Map<Text, Size>()
  for i, pipe in drawing.pipes {
    if pipe_parts.has(pipe.id) { fail invalid("pipes[{i}].id", "is used twice") }
    if pipe.from == pipe.to {
      fail invalid("pipes[{i}].to", "must differ from the other end")
    }

    pipe_parts[pipe.id] = i
  }

  pipe_parts
}

fn number_junctions(drawing: Drawing) -> Map<Text, Size> {
  claim numbers_junctions(result, drawing.pipes.size)

  var parts = Map<Text, Size>()
  for pipe in drawing.pipes {
    for end in [pipe.from, pipe.to] {
      if not parts.has(end) { parts[end] = drawing.pipes.size + parts.size }
    }
  }

  parts
}

fn lay_out(
  drawing: Drawing,
  pipe_parts: Map<Text, Size>,
  junction_parts: Map<Text, Size>,
) -> Layout {
  proved require numbers_pipes(pipe_parts, drawing)
  proved require numbers_junctions(junction_parts, drawing.pipes.size)
  claim if succeeds { is_layout_of(result, drawing, junction_parts) }

  var joints = bare_joints(drawing, junction_parts)
  fit_valves(edit joints, drawing, pipe_parts)
  var joints_at = List.filled(drawing.pipes.size + junction_parts.size, List<Size>())
  for at, joint in joints {
    joints_at[joint.pipe].push(at)
    joints_at[joint.junction].push(at)
  }

  Layout {
    pipes: drawing.pipes.map(pipe => pipe.id),
    joints,
    joints_at,
    sources: sources_of(drawing, junction_parts),
  }
}

fn bare_joints(drawing: Drawing, junction_parts: Map<Text, Size>) -> List<Joint> {
  claim are_joints_of(result, drawing, junction_parts)
  claim every joint in result { joint.valve is none }

  var joints = List<Joint>()
  for pipe, drawn in drawing.pipes {
    joints.push(Joint { pipe, junction: junction_parts[drawn.from], valve: none })
    joints.push(Joint { pipe, junction: junction_parts[drawn.to], valve: none })
  }

  joints
}

fn fit_valves(edit joints: List<Joint>, drawing: Drawing, pipe_parts: Map<Text, Size>) {
  proved require numbers_pipes(pipe_parts, drawing)
  proved require joints.size == 2 * drawing.pipes.size
  proved require every joint in joints { joint.valve is none }
  claim joints.size == old joints.size
  claim every at, joint in joints {
    joint.pipe == (old joints)[at].pipe and joint.junction == (old joints)[at].junction
  }

  claim if succeeds { has_valves(joints, drawing.pipes, drawing.valves) }

  var ids = Set<Text>()
  for i, valve in drawing.valves {
    invariant has_valves(joints, drawing.pipes, drawing.valves[..i])

    if not ids.add(valve.id) { fail invalid("valves[{i}].id", "is used twice") }
    pipe = pipe_parts.get(valve.pipe) else fail invalid("valves[{i}].pipe", "isn't a pipe")
    at = joint_of(valve, drawing.pipes[pipe], pipe)
      else fail invalid("valves[{i}].at", "isn't an end of the valve's pipe")
    if joints[at].valve is not none { fail invalid("valves[{i}].at", "already has a valve") }
    joints[at].valve = valve.id
  }
}

fn joint_of(valve: Valve, pipe: Pipe, part: Size) -> Size? {
  if valve.at == pipe.from { 2 * part } else if valve.at == pipe.to { 2 * part + 1 } else { none }
}

fn sources_of(drawing: Drawing, junction_parts: Map<Text, Size>) -> List<Size> {
  claim if succeeds { are_sources_of(result, drawing.sources, junction_parts) }

  var sources = Set<Size>()
  for i, source in drawing.sources {
    invariant every name in drawing.sources[..i] {
      junction_parts.get(name) is some(part) and sources.has(part)
    }

    invariant every part in sources {
      any name in drawing.sources { junction_parts.get(name) == part }
    }

    sources.add(junction_parts.get(source) else fail invalid("sources[{i}]", "isn't a junction"))
  }

  sources.into_list()
}

fn taps_of(drawing: Drawing, pipe_parts: Map<Text, Size>) -> List<Tap> {
  claim if succeeds { are_taps_of(result, drawing, pipe_parts) }

  var taps = List<Tap>(), ids = Set<Text>()
  for i, building in drawing.buildings {
    if not ids.add(building.id) { fail invalid("buildings[{i}].id", "is used twice") }
    taps.push(Tap {
      building: building.id,
      part: pipe_parts.get(building.pipe) else fail invalid("buildings[{i}].pipe", "isn't a pipe"),
      households: building.households,
      is_protected: building.protected,
    })
  }

  taps
}
