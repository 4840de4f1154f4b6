// Plays the days of workday.tests, and checks that they reach the cases that they are for.
import server/scenarios
import ../main { with_server }
import ./support { add_crew, log_in }
import ../rulebook { Bar }
import ../workday { Tally, ValveStep }

fn play_workday(seed: u64, kind: workday.Kind = :ordinary) -> Tally {
  var tally = Tally {}
  with_server(() => {
    planner = log_in("planner")
    tally = workday.play(seed, kind, planner, [add_crew(planner, "ann"), add_crew(planner, "bo")])
  })

  tally
}

test "in any town, every reply is the rulebook's, and crews that follow them harm nobody" (
  seed: u64,
) with scenarios {
  set_time_limit(120s)
  _ = play_workday(seed)
}

// The seeds are fixed, so that this can't fail by bad luck. A change to the days' random choices
// gives other days, and more of them may then be needed.
test "the rulebook's days do reach every stage, result and refusal but the quotas" with scenarios {
  set_time_limit(120s)
  days = List.filled_by(24, seed => play_workday(u64(seed)))
  errors: List<Text> = [
    "no_isolation", "valve_being_opened", "protected_building", "too_many_households", "no_work",
    "not_found", "not_your_job", "section_taken", "jobs_active", "job_over", "not_on_boundary",
    "valve_stuck", "valves_unconfirmed", "never_cleared", "was_cleared", "not_released",
    "not_stuck", "bad_bypass", "has_bypass", "feed_dry", "wrong_stage", "feeds_bypass",
    "bypass_listed",
  ]

  expect errors.filter(error => not days.any(day => day.errors.has(error))) == []
  for stage in ["closing", "halted", "digging", "reopening"] {
    expect days.any(day => day.stages.has(stage))
  }

  for result in ["widened", "postponed", "halted", "recorded"] {
    expect days.any(day => day.results.has(result))
  }

  for bar in Bar.all { expect days.any(day => day.bars_to_cancelling.has(bar)) }
  expect days.any(day => day.cancelled > 0)
  expect days.any(day => day.others_widened > 0)
  expect days.any(day => day.others_halted > 0)
  expect days.any(day => day.given_room > 0)
  expect days.any(day => day.turns_on_bypass > 0)
  expect days.any(day => day.releases_refused_for_harm > 0)
  expect days.any(day => day.harmful_bursts > 0)
}

test "in any town full of trenches, no crew is told to open a valve onto one" (seed: u64)
    with scenarios {
  set_time_limit(120s)
  _ = play_workday(seed, :in_trenches)
}

// Only about one such day in five takes a step on a called-back valve, so starting from seed 0
// would take twice as long. The seeds from 28 to 41 have five of those days, and 29 has the rarest
// step, which is shutting a valve that several pipes called back.
test "the days in trenches do reach every step on a called-back valve" with scenarios {
  set_time_limit(120s)
  days = List.filled_by(14, i => play_workday(u64(28 + i), :in_trenches))
  for step in ValveStep.all { expect days.any(day => day.called_back_by_one.has(step)) }
  expect days.any(day => day.called_back_by_several.has(:shut))
}
