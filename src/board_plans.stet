// Finding the valves that isolate a pipe, granting a job, and checking a new network.
part of board

// What a plan needs to know about the valves and bypasses. One survey serves for trying many pipes.
type Survey { working: Set<Text>, held: Set<Text>, released: Set<Text>, bypasses: Bypasses }

fn Board.survey(self, network: Network) -> Survey {
  claim result.is_of(self, network)

  Survey {
    working: network.valves.difference(@stuck),
    held: @held(),
    released: @released(),
    bypasses: @bypasses,
  }
}

fn Survey.plan(self, network: Network, pipe: Size) -> Set<Text> {
  boundary = network.layout.boundary(@working, pipe) else fail Obstacle.no_isolation

  // For Board.plan: any other set of the same valves would be over the limit too.
  prove every valves: Set<Text> {
    if every valve in boundary { valves.has(valve) } { boundary.size <= valves.size }
  }

  if boundary.size > max_boundary_valves { fail Obstacle.too_many_valves }

  // The crew that was told to open such a valve could do so after this one had shut it.
  for valve in boundary {
    if @released.has(valve) { fail Obstacle.valve_being_opened(valve) }
  }

  all = @held.union(boundary)
  prove every valves: Set<Text> {
    if (every valve in boundary { valves.has(valve) }) and @may_also_shut(network, valves) {
      supply.is_harmless(network, @bypasses, all)
    }
  }

  if supply.harm(network, @bypasses, all) is some(harm) { fail Obstacle.harm(harm) }
  boundary
}

// Returns the valves that would isolate the pipe, or fails with the Obstacle to shutting them.
fn Board.plan(self, survey: Survey, network: Network, pipe: Size) -> Set<Text> {
  proved require survey.is_of(self, network)
  claim if succeeds { network.layout.is_cut_off(result, pipe) }
  claim if succeeds { @may_also_shut(network, result) }
  claim if succeeds { @is_plan_for(network, pipe, result) }
  claim if succeeds {
    every valve in result { not @stuck.has(valve) }
  }

  claim every valves: Set<Text> {
    if @is_plan_for(network, pipe, valves) and @allows(network, valves) { succeeds }
  }

  prove every working: Set<Text> {
    if @are_working(network, working) {
      every valve: Text {
        network.layout.is_nearest(working, pipe, valve)
          == network.layout.is_nearest(survey.working, pipe, valve)
      }
    }
  }

  prove every valves: Set<Text> {
    if @may_also_shut(network, valves) { survey.may_also_shut(network, valves) }
  }

  boundary = survey.plan(network, pipe)
  spec all = survey.held.union(boundary)
  prove every shut: Set<Text> {
    if every valve in shut { @holds(valve) or boundary.has(valve) } {
      supply.is_harmless(network, @bypasses, shut)
    }
  } by {
    supply.fewer_valves_do_no_more_harm(network, @bypasses, shut, all)
  }

  boundary
}

// Whether the pipe is free, and can be isolated now.
fn Board.can_take(self, survey: Survey, network: Network, pipe: Size) -> Bool {
  if @job_on(pipe) is not none or @feeds_a_bypass(network, pipe) { return false }
  _ = survey.plan(network, pipe) catch _ { return false }
  true
}

pub fn Board.is_available(self, network: Network, pipe: Size) -> Bool {
  @can_take(@survey(network), network, pipe)
}

pub fn Board.first_available(self, network: Network, pipes: [Size]) -> Size? {
  survey = @survey(network)
  pipes.first_where(pipe => @can_take(survey, network, pipe))
}

pub fn Board.plan_new_job(self, network: Network, pipe: Size) -> Set<Text> {
  if @job_on(pipe) is not none { fail Refusal.section_taken }
  if @jobs.size >= max_jobs { fail Refusal.too_many_jobs }
  if @feeds_a_bypass(network, pipe) { fail Refusal.feeds_bypass }
  @plan(@survey(network), network, pipe)
}

// Adds a job for the pipe, under an id that's new.
pub fn Board.grant(edit self, network: Network, id: Str, pipe: Size) {
  require not @jobs.has(id)
  claim if (old self).is_sound(network) { @is_sound(network) }
  claim if succeeds { @keeps_supply(network) }

  claim if succeeds {
    @is_at_work(id) and @is_untouched(id) and @jobs[id].pipe == pipe
  }

  claim if succeeds { (old self).is_plan_for(network, pipe, @jobs[id].boundary) }
  claim every valves: Set<Text> {
    if (old self).is_plan_for(network, pipe, valves)
        and (old self).allows(network, valves)
        and (old @jobs).size < max_jobs
        and not (old self).is_a_feed(network, pipe)
        and every _, job in old @jobs { job.pipe != pipe } {
      succeeds
    }
  }

  claim @keeps_other_jobs_of(old self, id)

  boundary = @plan_new_job(network, pipe)
  @jobs[id] = Job { pipe, held: boundary, boundary, is_untouched: true }
  prove if (old self).is_sound(network) { @keeps_jobs_apart() }
  prove if (old self).is_sound(network) { @spares_every_feed(network) }
}

// Fails unless a new network may be used. It needs both ends of every bypass. Under active jobs,
// only the buildings and the limit may change, and only if their closures are still harmless.
pub fn Board.check_new_network(self, current: Network, next: Network) {
  claim if succeeds and @is_sound(current) { @is_sound(next) }
  claim if succeeds { @keeps_supply(next) }
  claim if succeeds {
    every _, job in @jobs {
      next.layout.pipes.get(job.pipe) == current.layout.pipes.get(job.pipe)
    }
  }

  if not @bypasses.all((_, bypass) => next.has_ends_of(bypass)) { fail Refusal.bypass_listed }
  if not @jobs.is_empty() and next.layout != current.layout { fail Refusal.jobs_active }
  held = @held()
  if supply.harm(next, @bypasses, held) is some(harm) { fail Obstacle.harm(harm) }
  prove every shut: Set<Text> {
    if every valve in shut { @holds(valve) } { supply.is_harmless(next, @bypasses, shut) }
  } by {
    supply.fewer_valves_do_no_more_harm(next, @bypasses, shut, held)
  }
}
