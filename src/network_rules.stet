// What it means for a network to be a drawing's, with nothing lost and nothing added.
part of network

pub spec fn Network.is_made_from(self, drawing: Drawing) -> Bool {
  @household_limit == drawing.household_limit
    and numbers_pipes(@pipe_parts, drawing)
    and are_taps_of(@taps, drawing, @pipe_parts)
    and (every id: Text {
      @valves.has(id) == any valve in drawing.valves { valve.id == id }
    })
    and any junction_parts: Map<Text, Size> { is_layout_of(@layout, drawing, junction_parts) }
}

pub spec fn Network.names_its_pipes(self) -> Bool {
  every part, name in @layout.pipes { @pipe_parts.get(name) == part }
}

// A pipe's part is its position in the drawing.
spec fn numbers_pipes(pipe_parts: Map<Text, Size>, drawing: Drawing) -> Bool {
  (every part, pipe in drawing.pipes { pipe_parts.get(pipe.id) == part and pipe.from != pipe.to })
    and every id, part in pipe_parts { part < drawing.pipes.size and drawing.pipes[part].id == id }
}

spec fn are_taps_of(taps: [Tap], drawing: Drawing, pipe_parts: Map<Text, Size>) -> Bool {
  taps.size == drawing.buildings.size
    and every i, tap in taps { is_tap_of(tap, drawing.buildings[i], pipe_parts) }
}

spec fn is_tap_of(tap: Tap, building: Building, pipe_parts: Map<Text, Size>) -> Bool {
  tap.building == building.id
    and pipe_parts.get(building.pipe) == tap.part
    and tap.households == building.households
    and tap.is_protected == building.protected
}

spec fn is_layout_of(layout: Layout, drawing: Drawing, junction_parts: Map<Text, Size>) -> Bool {
  layout.pipes.size == drawing.pipes.size
    and (every part, pipe in drawing.pipes { layout.pipes[part] == pipe.id })
    and layout.part_count() == drawing.pipes.size + junction_parts.size
    and numbers_junctions(junction_parts, drawing.pipes.size)
    and are_joints_of(layout.joints, drawing, junction_parts)
    and has_valves(layout.joints, drawing.pipes, drawing.valves)
    and are_sources_of(layout.sources, drawing.sources, junction_parts)
}

// Each junction has a part of its own, after the pipes.
spec fn numbers_junctions(junction_parts: Map<Text, Size>, pipe_count: Int) -> Bool {
  every name, part in junction_parts {
    pipe_count <= part < pipe_count + junction_parts.size
      and every other, other_part in junction_parts { other == name or other_part != part }
  }
}

// The joints come in pairs, for the two ends of each pipe.
spec fn are_joints_of(joints: [Joint], drawing: Drawing, junction_parts: Map<Text, Size>) -> Bool {
  joints.size == 2 * drawing.pipes.size and every at, joint in joints {
    joint.pipe == at / 2 and junction_parts.get(end_of(drawing.pipes[at / 2], at)) == joint.junction
  }
}

spec fn end_of(pipe: Pipe, at: Int) -> Text {
  if at % 2 == 0 { pipe.from } else { pipe.to }
}

spec fn sits_at(valve: Valve, pipes: [Pipe], at: Int) -> Bool {
  0 <= at < 2 * pipes.size
    and valve.pipe == pipes[at / 2].id
    and valve.at == end_of(pipes[at / 2], at)
}

// Every valve is at the joint where it's drawn, and no joint has any other.
spec fn has_valves(joints: [Joint], pipes: [Pipe], valves: [Valve]) -> Bool {
  (every valve in valves {
    any joint in joints { joint.valve == valve.id }
  })
    and every at, joint in joints {
      (every valve in valves {
        if sits_at(valve, pipes, at) { joint.valve == valve.id }
      })
        and if joint.valve is some(id) {
          any valve in valves { valve.id == id and sits_at(valve, pipes, at) }
        }
    }
}

spec fn are_sources_of(parts: [Size], names: [Name], junction_parts: Map<Text, Size>) -> Bool {
  (every name in names { junction_parts.get(name) is some(part) and parts.has(part) })
    and every part in parts {
      any name in names { junction_parts.get(name) == part }
    }
}

// A search of the network finds a pipe without water just when the drawing has it so.
pub proof fn cuts_off_as_drawn(network: Network, drawing: Drawing, shut: Set<Text>, pipe: Text) {
  require network.is_made_from(drawing) and network.pipe_parts.has(pipe)
  claim network.layout.is_cut_off(shut, network.pipe_parts[pipe]) == drawing.is_cut_off(shut, pipe)

  part = network.pipe_parts[pipe]
  prove every junction_parts: Map<Text, Size> {
    every region: List<Bool> {
      if is_layout_of(network.layout, drawing, junction_parts)
          and network.layout.cuts_off(shut, region)
          and region[part] {
        drawing.is_cut_off(shut, pipe)
      }
    }
  } by {
    region_is_an_area(network, drawing, junction_parts, shut, region, pipe)
  }

  prove every junction_parts: Map<Text, Size> {
    every area: Area {
      if is_layout_of(network.layout, drawing, junction_parts)
          and drawing.cuts_off(shut, area)
          and area.pipes.has(pipe) {
        network.layout.is_cut_off(shut, part)
      }
    }
  } by {
    area_is_a_region(network, drawing, junction_parts, shut, area, pipe)
  }
}

spec fn names_in(region: [Bool], parts: Map<Text, Size>) -> SpecSet<Text> {
  SpecSet.of(parts.keys())
    .filter(name => parts.get(name) is some(part) and region.get(part) == true)
}

proof fn region_is_an_area(
  network: Network,
  drawing: Drawing,
  junction_parts: Map<Text, Size>,
  shut: Set<Text>,
  region: [Bool],
  pipe: Text,
) {
  require numbers_pipes(network.pipe_parts, drawing) and network.pipe_parts.has(pipe)
  require is_layout_of(network.layout, drawing, junction_parts)
  require network.layout.cuts_off(shut, region) and region[network.pipe_parts[pipe]]
  claim drawing.is_cut_off(shut, pipe)

  area = Area {
    pipes: names_in(region, network.pipe_parts),
    junctions: names_in(region, junction_parts),
  }

  prove every at, _ in network.layout.joints {
    drawing.holds(shut, area, drawing.pipes[at / 2].id, end_of(drawing.pipes[at / 2], at))
  }

  prove every i, drawn in drawing.pipes {
    drawing.holds(shut, area, drawn.id, drawn.from)
      and drawing.holds(shut, area, drawn.id, drawn.to)
  } by {
    prove network.layout.joints[2 * i].pipe == i and network.layout.joints[2 * i + 1].pipe == i
  }

  // So the names of the region's parts are an area that cuts the pipe off.
  prove area.pipes.has(pipe) and drawing.cuts_off(shut, area)
}

proof fn area_is_a_region(
  network: Network,
  drawing: Drawing,
  junction_parts: Map<Text, Size>,
  shut: Set<Text>,
  area: Area,
  pipe: Text,
) {
  require numbers_pipes(network.pipe_parts, drawing) and network.pipe_parts.has(pipe)
  require is_layout_of(network.layout, drawing, junction_parts)
  require drawing.cuts_off(shut, area) and area.pipes.has(pipe)
  claim network.layout.is_cut_off(shut, network.pipe_parts[pipe])

  region = range_list(0, network.layout.part_count()).map(part => if part < drawing.pipes.size {
    area.pipes.has(drawing.pipes[part].id)
  } else {
    any name, numbered in junction_parts { numbered == part and area.junctions.has(name) }
  })

  // No two junctions share a part, so the region has just the area's junctions.
  prove every name, part in junction_parts { region[part] == area.junctions.has(name) }
  prove network.layout.is_sealed(shut, region)
}
