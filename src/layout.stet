// How the pipes are joined, and where water can go.
//
// Pipes and junctions are both *parts*. They're numbered from 0, with the pipes first. A *region*
// is a set of parts, written as a flag for each.

// Where one end of a pipe meets a junction.
pub data Joint { pipe: Size, junction: Size, valve: Text? }

pub data Layout {
  pipes: List<Text> = [],  // Each pipe's name.
  joints: List<Joint> = [],
  joints_at: List<List<Size>> = [],  // For each part, where its joints are in `joints`.
  sources: List<Size> = [],
}
  where every source in sources { source < joints_at.size },
    every part in 0..joints_at.size {
      every at in joints_at[part] { at < joints.size }
    },
    every at, joint in joints {
      joint.pipe < joints_at.size
        and joint.junction < joints_at.size
        and joints_at[joint.pipe].has(at)
        and joints_at[joint.junction].has(at)
    }

pub fn Layout.part_count(self) -> Size { @joints_at.size }

// Every joint between the region and the rest of the network has a valve that's shut.
pub spec fn Layout.is_sealed(self, shut: Set<Text>, region: [Bool]) -> Bool {
  region.size == @part_count() and every joint in @joints { holds(joint, shut, region) }
}

// No water crosses the edge of the region at this joint.
spec fn holds(joint: Joint, shut: Set<Text>, region: [Bool]) -> Bool {
  region.get(joint.pipe) == region.get(joint.junction)
    or (joint.valve is some(valve) and shut.has(valve))
}

// What it means to be without water: the part is in a sealed region that has no source.
pub spec fn Layout.is_cut_off(self, shut: Set<Text>, part: Int) -> Bool {
  any region: List<Bool> {
    @cuts_off(shut, region) and 0 <= part < region.size and region[part]
  }
}

pub spec fn Layout.cuts_off(self, shut: Set<Text>, region: [Bool]) -> Bool {
  @is_sealed(shut, region) and every source in @sources { not region[source] }
}

pub proof fn stays_cut_off(layout: Layout, fewer: Set<Text>, more: Set<Text>, part: Int) {
  require every valve in fewer { more.has(valve) }
  require layout.is_cut_off(fewer, part)
  claim layout.is_cut_off(more, part)
}

// No sealed region can separate the starts from any of the parts that were reached.
spec fn Layout.is_joined(self, shut: Set<Text>, starts: [Size], reached: [Bool]) -> Bool {
  every region: List<Bool> {
    every side: Bool {
      if @is_sealed(shut, region)
          and every start in starts { start < region.size and region[start] == side } {
        every part in 0..reached.size {
          if reached[part] { region.get(part) == side }
        }
      }
    }
  }
}

// Returns the region that water would fill from the starts.
fn Layout.flood(self, shut: Set<Text>, starts: [Size]) -> List<Bool> {
  require every start in starts { start < @part_count() }
  claim @is_sealed(shut, result) and @is_joined(shut, starts, result)
  claim every start in starts { result[start] }

  var reached = List.filled(@part_count(), false), pending = copy starts
  for start in starts { reached[start] = true }

  loop {
    invariant reached.size == @part_count() and @is_joined(shut, starts, reached)
    invariant every start in starts { reached[start] }
    invariant every part in pending { part < reached.size and reached[part] }
    invariant every joint in @joints {
      holds(joint, shut, reached) or pending.has(joint.pipe) or pending.has(joint.junction)
    }

    part = pending.pop() else break
    for done, at in @joints_at[part] {
      invariant reached.size == @part_count() and @is_joined(shut, starts, reached)
      invariant reached[part] and every start in starts { reached[start] }
      invariant every other in pending { other < reached.size and reached[other] }
      invariant every index, joint in @joints {
        holds(joint, shut, reached)
          or pending.has(joint.pipe)
          or pending.has(joint.junction)
          or @joints_at[part][done..].has(index)
      }

      joint = @joints[at]
      if reached[joint.pipe] == reached[joint.junction] { continue }
      if joint.valve is some(valve) and shut.has(valve) { continue }
      next = if reached[joint.pipe] { joint.junction } else { joint.pipe }
      reached[next] = true
      pending.push(next)
    }
  }

  reached
}

// Returns the region that has no water while these valves are shut.
pub fn Layout.dry_parts(self, shut: Set<Text>) -> List<Bool> {
  claim result.size == @part_count()
  claim every part in 0..result.size { result[part] == @is_cut_off(shut, part) }

  @flood(shut, @sources).map(is_wet => not is_wet)
}

// No choice of the valves can separate the two parts.
spec fn Layout.share_a_zone(self, valves: Set<Text>, part: Int, other: Int) -> Bool {
  every region: List<Bool> {
    if @is_sealed(valves, region) { region.get(part) == region.get(other) }
  }
}

// The valve is on the edge of the part's zone.
pub spec fn Layout.is_nearest(self, working: Set<Text>, part: Int, valve: Text) -> Bool {
  any joint in @joints {
    joint.valve == valve
      and @share_a_zone(working, part, joint.pipe) != @share_a_zone(working, part, joint.junction)
  }
}

// Returns the nearest working valves that isolate a part, or none if even shutting them all
// wouldn't. That includes a valve that only leads to a dead end, whose water would drain back.
pub fn Layout.boundary(self, working: Set<Text>, part: Size) -> Set<Text>? {
  require part < @part_count()
  claim (result is not none) == @is_cut_off(working, part)
  claim if result is some(valves) {
    @is_cut_off(valves, part) and every valve in valves { working.has(valve) }
  }

  claim if result is some(valves) {
    every valve: Text { valves.has(valve) == @is_nearest(working, part, valve) }
  }

  zone = @flood(working, [part])
  prove every other in 0..zone.size { zone[other] == @share_a_zone(working, part, other) }
  if @sources.any(source => zone[source]) { return none }

  var valves = Set<Text>()
  for done, joint in @joints {
    invariant every earlier in @joints[..done] { holds(earlier, valves, zone) }
    invariant every valve in valves { working.has(valve) and @is_nearest(working, part, valve) }

    if zone[joint.pipe] != zone[joint.junction] {
      valves.add(joint.valve else panic("a flood only stops at a valve"))
    }
  }

  valves
}

pub spec fn Layout.cuts_alike(self, one: Set<Text>, other: Set<Text>) -> Bool {
  every part: Int {
    @is_cut_off(one, part) == @is_cut_off(other, part) and every valve: Text {
      @is_nearest(one, part, valve) == @is_nearest(other, part, valve)
    }
  }
}

pub proof fn same_valves_cut_alike(layout: Layout, one: Set<Text>, other: Set<Text>) {
  require every valve: Text { one.has(valve) == other.has(valve) }
  claim layout.cuts_alike(one, other)
}

pub proof fn nearest_valves_are_enough(
  layout: Layout,
  shut: Set<Text>,
  left: Set<Text>,
  part: Size,
) {
  require layout.is_cut_off(shut, part)
  require every valve in shut {
    if layout.is_nearest(shut, part, valve) { left.has(valve) }
  }

  claim layout.is_cut_off(left, part)

  // The part's zone has no source, and only the nearest valves are on its edge.
  zone = range_list(0, layout.part_count()).map(other => layout.share_a_zone(shut, part, other))
  prove every joint in layout.joints { holds(joint, shut, zone) }
  prove layout.cuts_off(left, zone) and zone[part]  // So they seal it by themselves.
}

// If the shut valves cut the part off, they still do once the freed ones that aren't kept are open.
pub spec fn Layout.stays_dry(
  self,
  shut: Set<Text>,
  freed: Set<Text>,
  kept: Set<Text>,
  part: Int,
) -> Bool {
  if @is_cut_off(shut, part) {
    any rest: Set<Text> {
      @is_cut_off(rest, part) and every valve in rest {
        shut.has(valve) and (kept.has(valve) or not freed.has(valve))
      }
    }
  }
}

// If opening the freed valves would let water reach a dry part, returns the nearest of them.
pub fn Layout.needed_to_stay_dry(self, shut: Set<Text>, freed: Set<Text>, part: Size) -> Set<Text> {
  claim @stays_dry(shut, freed, result, part) and every valve in result { freed.has(valve) }

  if @boundary(shut.difference(freed), part) is not none { return Set() }
  nearest = @boundary(shut, part) else return Set()
  nearest.intersection(freed)
}
