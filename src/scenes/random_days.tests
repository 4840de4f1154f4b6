// Plays the days of workday.tests, and checks that they reach the cases that they are for.
import server/scenarios
import ../main { with_server }
import ./support { add_crew, log_in }
import ../workday

fn play_workday(seed: u64, kind: workday.Kind = :ordinary) -> Set<Text> {
  var seen = Set<Text>()
  with_server(() => {
    planner = log_in("planner")
    seen = workday.play(seed, kind, planner, [add_crew(planner, "ann"), add_crew(planner, "bo")])
  })

  seen
}

test "in any town, every reply is the rulebook's, and crews that follow them harm nobody" (
  seed: u64,
) with scenarios {
  set_time_limit(120s)
  _ = play_workday(seed)
}

test "the rulebook's days do reach every stage, result and refusal but the quotas" with scenarios {
  set_time_limit(120s)
  var seen = Set<Text>()
  for seed in 0..24 { seen.add_all(play_workday(u64(seed))) }
  wanted: List<Text> = [
    "closing", "halted", "digging", "reopening", "reporter widened", "reporter postponed",
    "reporter halted", "reporter recorded", "other closing", "other halted", "room given",
    "no_isolation", "valve_being_opened", "protected_building", "too_many_households", "no_work",
    "not_found", "not_your_job", "section_taken", "jobs_active", "job_over", "not_on_boundary",
    "valve_stuck", "valves_unconfirmed", "never_cleared", "was_cleared", "not_released",
    "not_stuck", "bad_bypass", "has_bypass", "feed_dry", "wrong_stage", "feeds_bypass",
    "bypass_listed", "bypass needed", "on bypass", "harmful burst",
  ]

  expect wanted.filter(it => not seen.has(it)) == []
  for answer in ["accepted", "work over", "cleared", "reported", "valve passed on"] {
    expect seen.has("cancel: {answer}")
  }
}

test "in any town full of trenches, no crew is told to open a valve onto one" (seed: u64)
    with scenarios {
  set_time_limit(120s)
  _ = play_workday(seed, :in_trenches)
}

test "the days in trenches do reach every step on a called-back valve" with scenarios {
  set_time_limit(120s)
  var seen = Set<Text>()
  for seed in 28..42 { seen.add_all(play_workday(u64(seed), :in_trenches)) }
  for step in ["one: shut", "several: shut", "one: open", "one: stuck"] {
    expect seen.has("called back by {step}")
  }
}
