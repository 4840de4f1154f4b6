// What it means for a network to be a drawing's, with nothing lost and nothing added.
part of network

pub spec fn Network.is_made_from(self, drawing: Drawing) -> Bool {
  @household_limit == drawing.household_limit
    and numbers_pipes(@pipe_parts, drawing)
    and are_taps_of(@taps, drawing, @pipe_parts)
    and (every id: Text {
      @valves.has(id) == any valve in drawing.valves { valve.id == id }
    })
    and any junction_parts: Map<Text, Size> { is_layout_of(@layout, drawing, junction_parts) }
}

// A pipe's part is its position in the drawing.
spec fn numbers_pipes(pipe_parts: Map<Text, Size>, drawing: Drawing) -> Bool {
  (every part, pipe in drawing.pipes { pipe_parts.get(pipe.id) == part and pipe.from != pipe.to })
    and every id, part in pipe_parts { part < drawing.pipes.size and drawing.pipes[part].id == id }
}

spec fn are_taps_of(taps: [Tap], drawing: Drawing, pipe_parts: Map<Text, Size>) -> Bool {
  taps.size == drawing.buildings.size
    and every i, tap in taps { is_tap_of(tap, drawing.buildings[i], pipe_parts) }
}

spec fn is_tap_of(tap: Tap, building: Building, pipe_parts: Map<Text, Size>) -> Bool {
  tap.building == building.id
    and pipe_parts.get(building.pipe) == tap.part
    and tap.households == building.households
    and tap.is_protected == building.protected
}

spec fn is_layout_of(layout: Layout, drawing: Drawing, junction_parts: Map<Text, Size>) -> Bool {
  layout.pipes.size == drawing.pipes.size
    and (every part, pipe in drawing.pipes { layout.pipes[part] == pipe.id })
    and layout.part_count() == drawing.pipes.size + junction_parts.size
    and numbers_junctions(junction_parts, drawing.pipes.size)
    and are_joints_of(layout.joints, drawing, junction_parts)
    and has_valves(layout.joints, drawing.pipes, drawing.valves)
    and are_sources_of(layout.sources, drawing.sources, junction_parts)
}

// Each junction has a part of its own, after the pipes.
spec fn numbers_junctions(junction_parts: Map<Text, Size>, pipe_count: Int) -> Bool {
  every name, part in junction_parts {
    pipe_count <= part < pipe_count + junction_parts.size
      and every other, other_part in junction_parts { other == name or other_part != part }
  }
}

// The joints come in pairs, for the two ends of each pipe.
spec fn are_joints_of(joints: [Joint], drawing: Drawing, junction_parts: Map<Text, Size>) -> Bool {
  joints.size == 2 * drawing.pipes.size and every at, joint in joints {
    joint.pipe == at / 2 and junction_parts.get(end_of(drawing.pipes[at / 2], at)) == joint.junction
  }
}

spec fn end_of(pipe: Pipe, at: Int) -> Text {
  if at % 2 == 0 { pipe.from } else { pipe.to }
}

spec fn sits_at(valve: Valve, pipes: [Pipe], at: Int) -> Bool {
  0 <= at < 2 * pipes.size
    and valve.pipe == pipes[at / 2].id
    and valve.at == end_of(pipes[at / 2], at)
}

// Every valve is at the joint where it's drawn, and no joint has any other.
spec fn has_valves(joints: [Joint], pipes: [Pipe], valves: [Valve]) -> Bool {
  (every valve in valves {
    any joint in joints { joint.valve == valve.id }
  })
    and every at, joint in joints {
      (every valve in valves {
        if sits_at(valve, pipes, at) { joint.valve == valve.id }
      })
        and if joint.valve is some(id) {
          any valve in valves { valve.id == id and sits_at(valve, pipes, at) }
        }
    }
}

spec fn are_sources_of(parts: [Size], names: [Name], junction_parts: Map<Text, Size>) -> Bool {
  (every name in names { junction_parts.get(name) is some(part) and parts.has(part) })
    and every part in parts {
      any name in names { junction_parts.get(name) == part }
    }
}
