// Who loses water when some valves are shut, and whether that's allowed.
import ./drawing { Drawing }
import ./network { cuts_off_as_drawn, Network, Tap }

pub spec fn protects_buildings(network: Network, shut: Set<Text>) -> Bool {
  every tap in network.taps {
    if tap.is_protected { not network.layout.is_cut_off(shut, tap.part) }
  }
}

pub spec fn households_cut_off(network: Network, shut: Set<Text>) -> Int {
  network.taps.sum(tap => if network.layout.is_cut_off(shut, tap.part) {
    tap.households
  } else {
    0
  })
}

pub spec fn is_harmless(network: Network, shut: Set<Text>) -> Bool {
  protects_buildings(network, shut) and households_cut_off(network, shut) <= network.household_limit
}

// The protected buildings are all those that would be cut off, in the network's order.
pub type Harm = protected_building(List<Text>) | too_many_households(Int)

// Returns why these valves mustn't all be shut at once, or none if they may be.
pub fn harm(network: Network, shut: Set<Text>) -> Harm? {
  claim (result is none) == is_harmless(network, shut)
  claim if result is some(:protected_building(names)) {
    not names.is_empty()
      and names
        == network.taps
          .filter(tap => tap.is_protected and network.layout.is_cut_off(shut, tap.part))
          .map(tap => tap.building)
  }

  claim if result is some(:too_many_households(count)) {
    count == households_cut_off(network, shut) and count > network.household_limit
  }

  dry = network.layout.dry_parts(shut)
  protected = network.taps.filter(tap => tap.is_protected and dry[tap.part])
  if not protected.is_empty() {
    return :protected_building(protected.map(tap => tap.building))
  }

  households = network.taps.sum(tap => if dry[tap.part] { Int(tap.households) } else { 0 })
  if households > network.household_limit { :too_many_households(households) } else { none }
}

// Crews shut and open their valves in any order, so every stage on the way has to be harmless too.
pub proof fn fewer_valves_do_no_more_harm(network: Network, fewer: Set<Text>, more: Set<Text>) {
  require every valve in fewer { more.has(valve) }
  require is_harmless(network, more)
  claim is_harmless(network, fewer)

  prove every tap in network.taps {
    if network.layout.is_cut_off(fewer, tap.part) { network.layout.is_cut_off(more, tap.part) }
  }
}

pub proof fn harms_as_drawn(network: Network, drawing: Drawing, shut: Set<Text>) {
  require network.is_made_from(drawing)
  claim households_cut_off(network, shut) == drawing.households_cut_off(shut)
  claim is_harmless(network, shut) == drawing.is_harmless(shut)

  prove every i, building in drawing.buildings {
    network.layout.is_cut_off(shut, network.taps[i].part) == drawing.is_cut_off(shut, building.pipe)
  } by {
    cuts_off_as_drawn(network, drawing, shut, building.pipe)
  }
}

// The buildings that have no water while these valves are shut.
pub fn dry_taps(network: Network, shut: Set<Text>) -> List<Tap> {
  claim result == network.taps.filter(tap => network.layout.is_cut_off(shut, tap.part))

  dry = network.layout.dry_parts(shut)
  network.taps.filter(tap => dry[tap.part])
}

// The buildings that one job leaves without water. That's those that its own valves cut off, and
// those that would have had water if only the other jobs' valves were shut.
pub fn losses(network: Network, own: Set<Text>, others: Set<Text>) -> List<Tap> {
  by_own = network.layout.dry_parts(own)
  by_others = network.layout.dry_parts(others)
  by_all = network.layout.dry_parts(own.union(others))
  network.taps.filter(tap => by_own[tap.part] or (by_all[tap.part] and not by_others[tap.part]))
}
