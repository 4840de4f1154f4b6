// Who loses water when some valves are shut, and whether that's allowed.
import ./bypass { Bypasses, connects_no_more }
import ./drawing { Drawing }
import ./network { cuts_off_as_drawn, Network, Tap }

// Rule 13. A bypass counts only while it's connected, and its feed has water.
spec fn is_fed(network: Network, bypasses: Bypasses, shut: Set<Text>, building: Text) -> Bool {
  any _, bypass in bypasses {
    bypass.stage is :connected
      and bypass.building == building
      and network.pipe_parts.get(bypass.feed) is some(feed)
      and not network.layout.is_cut_off(shut, feed)
  }
}

pub spec fn is_dry(network: Network, bypasses: Bypasses, shut: Set<Text>, tap: Tap) -> Bool {
  network.layout.is_cut_off(shut, tap.part) and not is_fed(network, bypasses, shut, tap.building)
}

pub spec fn protects_buildings(network: Network, bypasses: Bypasses, shut: Set<Text>) -> Bool {
  every tap in network.taps {
    if tap.is_protected { not is_dry(network, bypasses, shut, tap) }
  }
}

pub spec fn households_cut_off(network: Network, bypasses: Bypasses, shut: Set<Text>) -> Int {
  network.taps.sum(tap => if is_dry(network, bypasses, shut, tap) { tap.households } else { 0 })
}

pub spec fn is_harmless(network: Network, bypasses: Bypasses, shut: Set<Text>) -> Bool {
  protects_buildings(network, bypasses, shut)
    and households_cut_off(network, bypasses, shut) <= network.household_limit
}

// Where the water is while some valves are shut.
type Water {
  dry: List<Bool>,  // For each part.
  fed: Set<Text>,   // The buildings that a bypass supplies.
}

fn Water.of(network: Network, bypasses: Bypasses, shut: Set<Text>) -> Water {
  claim result.dry.size == network.layout.part_count()
  claim every part in 0..result.dry.size {
    result.dry[part] == network.layout.is_cut_off(shut, part)
  }

  claim every building: Text {
    result.fed.has(building) == is_fed(network, bypasses, shut, building)
  }

  dry = network.layout.dry_parts(shut)
  var fed = Set<Text>()
  for _, bypass in bypasses {
    if bypass.stage is :connected and not dry[network.pipe_parts[bypass.feed]] {
      fed.add(bypass.building)
    }
  }

  Water { dry, fed }
}

fn Water.misses(self, tap: Tap) -> Bool { @dry[tap.part] and not @fed.has(tap.building) }

// The protected buildings are all those that would be cut off, in the network's order.
pub type Harm = protected_building(List<Text>) | too_many_households(Int)

// Returns why these valves mustn't all be shut at once, or none if they may be.
pub fn harm(network: Network, bypasses: Bypasses, shut: Set<Text>) -> Harm? {
  claim (result is none) == is_harmless(network, bypasses, shut)
  claim if result is some(:protected_building(names)) {
    not names.is_empty()
      and names
        == network.taps
          .filter(tap => tap.is_protected and is_dry(network, bypasses, shut, tap))
          .map(tap => tap.building)
  }

  claim if result is some(:too_many_households(count)) {
    count == households_cut_off(network, bypasses, shut) and count > network.household_limit
  }

  water = Water.of(network, bypasses, shut)
  protected = network.taps.filter_map(tap => if tap.is_protected and water.misses(tap) {
    some(tap.building)
  } else {
    none
  })

  if not protected.is_empty() { return :protected_building(protected) }

  households = network.taps.sum(tap => if water.misses(tap) { Int(tap.households) } else { 0 })
  if households > network.household_limit { :too_many_households(households) } else { none }
}

// Crews shut and open their valves in any order, so every stage on the way has to be harmless too.
pub proof fn fewer_valves_do_no_more_harm(
  network: Network,
  bypasses: Bypasses,
  fewer: Set<Text>,
  more: Set<Text>,
) {
  require every valve in fewer { more.has(valve) }
  require is_harmless(network, bypasses, more)
  claim is_harmless(network, bypasses, fewer)

  prove every part: Int {
    if network.layout.is_cut_off(fewer, part) { network.layout.is_cut_off(more, part) }
  }
}

pub proof fn more_bypasses_do_no_more_harm(network: Network, fewer: Bypasses, more: Bypasses) {
  require connects_no_more(fewer, more)
  claim every shut: Set<Text> {
    if is_harmless(network, fewer, shut) { is_harmless(network, more, shut) }
  }
}

pub proof fn harms_as_drawn(
  network: Network,
  drawing: Drawing,
  bypasses: Bypasses,
  shut: Set<Text>,
) {
  require network.is_made_from(drawing)
  require every _, bypass in bypasses { network.pipe_parts.has(bypass.feed) }
  claim households_cut_off(network, bypasses, shut) == drawing.households_cut_off(bypasses, shut)
  claim is_harmless(network, bypasses, shut) == drawing.is_harmless(bypasses, shut)

  prove every _, bypass in bypasses {
    network.layout.is_cut_off(shut, network.pipe_parts[bypass.feed])
      == drawing.is_cut_off(shut, bypass.feed)
  } by {
    cuts_off_as_drawn(network, drawing, shut, bypass.feed)
  }

  // The two agree on each feed, and on each building's own pipe, so they agree on the building.
  prove every i, building in drawing.buildings {
    is_dry(network, bypasses, shut, network.taps[i])
      == drawing.is_without_water(bypasses, shut, building)
  } by {
    // The feeds were dealt with above, which leaves the building's own pipe.
    cuts_off_as_drawn(network, drawing, shut, building.pipe)
  }
}

// The buildings that have no water while these valves are shut.
pub fn dry_taps(network: Network, bypasses: Bypasses, shut: Set<Text>) -> List<Tap> {
  claim result == network.taps.filter(tap => is_dry(network, bypasses, shut, tap))

  water = Water.of(network, bypasses, shut)
  network.taps.filter(tap => water.misses(tap))
}

// The buildings that have water only through a bypass while these valves are shut.
pub fn taps_on_bypass(network: Network, bypasses: Bypasses, shut: Set<Text>) -> List<Tap> {
  claim result == network.taps.filter(
    tap => network.layout.is_cut_off(shut, tap.part) and not is_dry(network, bypasses, shut, tap)
  )

  water = Water.of(network, bypasses, shut)
  network.taps.filter(tap => water.dry[tap.part] and water.fed.has(tap.building))
}

// The buildings that one job leaves without water. That's those that its own valves cut off, and
// those that would have had water if only the other jobs' valves were shut.
pub fn losses(
  network: Network,
  bypasses: Bypasses,
  own: Set<Text>,
  others: Set<Text>,
) -> List<Tap> {
  with_own = Water.of(network, bypasses, own)
  with_others = Water.of(network, bypasses, others)
  with_all = Water.of(network, bypasses, own.union(others))
  network.taps.filter(
    tap => with_own.misses(tap) or (with_all.misses(tap) and not with_others.misses(tap))
  )
}
