// Calling back the released valves that a cut pipe has come to depend on. Which those are is worked
// out afresh each time, so a valve is called back for just as long as it's needed.
part of board

// The valves that are called back, under the id of each job whose pipe calls them.
fn Board.called_back_valves_by_job(self, network: Network) -> Map<Text, Set<Text>> {
  claim every id: Text {
    every valve: Text {
      (result.get(id) is some(valves) and valves.has(valve))
        == @is_called_back_by(network, id, valve)
    }
  }

  claim every _, valves in result {
    every valve in valves { not @stuck.has(valve) }
  }

  var calls = Map<Text, Set<Text>>()
  released = @released()
  if released.is_empty() { return calls }

  known = @known_shut()
  (dry, shut) = (network.layout.dry_parts(known), released.union(known).difference(@stuck))
  proof calls_back_by_these_valves(self, network, known, shut)
  for id, job in @jobs {
    invariant every caller: Text {
      every valve: Text {
        (calls.get(caller) is some(valves) and valves.has(valve))
          == (not _rest.has(caller) and @is_called_back_by(network, caller, valve))
      }
    }

    if job.pipe_may_be_cut() and not dry[job.pipe] {
      if network.layout.boundary(shut, job.pipe) is some(nearest) {
        calls[id] = nearest.intersection(released)
      }
    }
  }

  calls
}

pub fn Board.called_back_valves(self, network: Network) -> Set<Text> {
  claim every valve: Text { result.has(valve) == @is_called_back(network, valve) }

  calls = @called_back_valves_by_job(network)
  var all = Set<Text>()
  for _, valves in calls {
    invariant every valve: Text {
      all.has(valve) == any id, called in calls { not _rest.has(id) and called.has(valve) }
    }

    all.add_all(valves)
  }

  prove every id, valves in calls {
    every valve in valves { @is_called_back_by(network, id, valve) }
  }

  all
}

// The crew says that a valve which was called back is shut. It passes to the jobs that called it,
// and this one ends if it has no other.
pub fn Board.confirm_called_back(edit self, network: Network, id: Str, valve: Str) {
  claim if (old self).is_sound(network) { @is_sound(network) }
  claim @keeps_other_jobs_of(old self, id)
  claim if (old self).is_sound(network) {
    every other: Text {
      @is_known_shut(other) == ((old self).is_known_shut(other) or (succeeds and other == valve))
    }
  }

  claim succeeds
    == ((old self).has_yet_to_open(id, valve) and (old self).is_called_back(network, valve))
  claim if succeeds {
    @only_passes_on_called_back(old self, id, valve)
  } else {
    identical(self, old self)
  }

  claim if succeeds {
    every other_id, job in @jobs {
      if other_id == id {
        not job.held.is_empty()
      } else {
        (old @jobs).get(other_id) is some(was)
          and job.held.has(valve)
            == (was.held.has(valve) or (old self).is_called_back_by(network, other_id, valve))
      }
    }
  }

  if not @has_yet_to_open(id, valve) { fail Refusal.job_over }
  calls = @called_back_valves_by_job(network)
  if not calls.any((_, valves) => valves.has(valve)) { fail Refusal.job_over }

  prove every caller, valves in calls {
    valves.has(valve) == @is_called_back_by(network, caller, valve)
  }

  prove @is_called_back(network, valve)
  for caller, valves in calls {
    invariant identical(self, Board { ..old self, jobs: @jobs })
    invariant every job_id: Text { @jobs.has(job_id) == (old @jobs).has(job_id) }
    invariant every job_id, job in @jobs {
      (old @jobs).get(job_id) is some(was)
        and job.differs_only_by_passing(was, valve, is_giver: false)
        and job.held.has(valve)
          == (was.held.has(valve)
            or (not _rest.has(job_id) and calls.get(job_id) is some(called) and called.has(valve)))
    }

    if valves.has(valve) { @jobs[caller].held.add(valve) }
  }

  @left_shut.add(valve)
  @passed_on.add(valve)
  @jobs[id].held.swap_remove(valve)
  if @jobs[id].held.is_empty() { @jobs.swap_remove(id) }
  prove @only_passes_on_called_back(old self, id, valve)
  proof passing_on_loses_nothing(self, old self, id, valve)
  prove if (old self).is_sound(network) { @is_sound(network) } by {
    called_back_valve_leaves_its_job(self, old self, id, valve)
    passing_on_is_sound(self, old self, network)
  }
}
