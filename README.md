# Water Main Shutoff Jobs

This is an HTTP service for a utility whose crews are replacing its water mains. To dig up a pipe, a crew
has to shut the valves around it, and closures that are harmless apart can cut off a hospital together.
The service grants a job only if its closures, combined with everyone else's, leave the protected buildings
supplied and keep to a limit on households without water.

A *planner* enters the network and lists the *sections*, which are the pipes to renew. A *crew* claims one,
confirms each valve shut, is cleared to dig, and afterward is told which valves it may open again.

## Running it

    stet build
    PLANNER_NAME=planner PLANNER_PASSWORD='a long password' tmp/main

It listens on 127.0.0.1:8080 and saves in data/. `HOST`, `PORT` and `DATA` change those.

The examples on this page run one after another, in a second bash shell in the same folder, and need curl
and python3. They use the ring main in examples/ring.json, which has its source at W and allows 60
households to be without water:

    W -V1-- west --V2- A --- north --V3- B      west:  Sakura Heights, 10 households
    |                                    |      north: Kita Court, 20 households
    +-V5-- south ----- C -V4-- east -----+      east:  中央病院, a protected hospital
                                                south: Minami Tower, 40 households

First the planner enters the ring, lists three sections and adds a crew, Ann:

```sh
call() { curl -s -X "$2" "127.0.0.1:8080$3" -H "Authorization: Bearer $1" ${4:+--json "$4"}; echo; }
field() { python3 -c "import json, sys; print(json.load(sys.stdin)['$1'])"; }
log_in() { curl -s 127.0.0.1:8080/login -d "name=$1" -d "password=$2" | field token; }

planner=$(log_in planner 'a long password')
call $planner PUT /network @examples/ring.json
call $planner PUT /sections '{"sections": ["west", "south", "north"]}'
call $planner POST /crews '{"name": "ann", "password": "another long password"}'
ann=$(log_in ann 'another long password')
```

## A job from its claim to its end

The reply to a claim, and to each later step, shows the job. Its `boundary` has the valves that isolate its
pipe, and its `stage` says what the crew does next. **A crew turns only the valves in its job's `to_shut`
and `to_open`.**

| Stage | What the crew does |
|-|-|
| `closing` | It shuts and confirms each valve in `to_shut`, and then asks for clearance to dig. |
| `halted` | It can't dig, because a valve on its boundary is stuck and no wider plan is allowed yet. |
| `digging` | It works on the pipe, and finishes the job once the pipe is whole again. |
| `reopening` | It opens and confirms each valve in `to_open`. |
| `ended` | It has nothing left to do. The job stays in the history. |

Ann asks for the most urgent section that can be granted, and renews it:

```sh
job=/jobs/$(call $ann POST /jobs '{}' | field id)
call $ann GET $job                                     # west: shut V1 and V2, and 10 households lose water
call $ann POST /jobs '{"section": "south"}'            # refused: with west, it would cut off the hospital
call $ann POST $job/shut '{"valve": "V1"}'
call $ann POST $job/shut '{"valve": "V2"}'
call $ann POST $job/dig                                # digging
call $ann POST $job/finish '{"outcome": "renewed"}'    # reopening: open V1 and V2
call $ann POST $job/open '{"valve": "V1"}'
call $ann POST $job/open '{"valve": "V2"}'             # ended
```

When a job's work ends, its valves are *released* for its crew to open. One that another job still needs is
left out of `to_open`, and *passes on* to that job instead. A planner may take any step for a crew, except
cancelling.

### When a valve is stuck

A crew reports a valve that won't shut by `/stuck`. Its job is then *widened* to the next valves that work,
if a new claim could have those. Otherwise the job is postponed, or halted if it has ever been cleared to
dig. Plans go around the valve until a planner records its repair.

```sh
job=/jobs/$(call $ann POST /jobs '{"section": "north"}' | field id)
call $ann POST $job/shut '{"valve": "V3"}'
call $ann POST $job/stuck '{"valve": "V2"}'            # widened: shut V1, and 30 households lose water
call $ann POST $job/shut '{"valve": "V1"}'
call $ann POST $job/dig
call $ann POST $job/finish '{"outcome": "renewed"}'
for valve in V1 V2 V3; do call $ann POST $job/open "{\"valve\": \"$valve\"}"; done
call $planner POST /repairs '{"valve": "V2"}'
```

Every job that relied on the valve loses its clearance, and the others are widened or halted too. **The
service sends no alerts, so a crew has to keep an eye on its job.**

A `halted` job gets its wider plan in the request that makes room for it, before any new claim can. It's
then `closing`, and its crew has to confirm the new valves and ask to dig. NOTES.md says who goes first.

### Cancel or postpone?

**Cancel** your own job if you've turned no valve for it, as when you claimed the wrong section or were
called away before you left the depot. The job ends at once with the outcome `cancelled`, and has no
valves to open. Its section keeps its place on the list, and bypasses stay as they are.

```sh
job=/jobs/$(call $ann POST /jobs '{"section": "south"}' | field id)
call $ann POST $job/cancel
```

**Postpone** it if the crew has turned a valve or tried to, even without reporting it, or if you aren't
sure. The crew then confirms each valve in `to_open` open. After a clearance to dig, it can only finish.
Only the crew knows what it has turned, so a planner has to postpone somebody else's job, and gets 409
`cannot_cancel` for trying to cancel it.

Cancelling gets 409 `cannot_cancel`, and changes nothing, once a valve has been confirmed shut or reported
stuck for the job, or its work has ended. So does a job that was claimed before the service could cancel.
So does the last job to hold a valve that passed to it from a finished or postponed job: the other crew
may have left that valve shut, so postpone the job and open it.

### When a valve is called back

A pipe *may be cut* from its job's first clearance until that job finishes. If a valve sticks in that time,
the trench may be dry only because of valves that another crew has been told to open. The nearest of those
are then *called back*. Their job is still `reopening`, but has them in `to_shut`, and its `to_open` is
empty for as long as it has any.

That crew leaves each one shut, or shuts it again, and confirms it by `/shut`. The valve then passes to
each job whose pipe called it back. If it's open already, `/open` is still accepted, and so is `/stuck` if
it won't shut. A valve goes back to `to_open` by itself once the trench no longer depends on it.

Calling back counts as shut the valves that were confirmed shut, and every one that's yet to be confirmed
open, but no stuck one. **It can't protect a trench in these cases:**

- A valve was opened before the call, or by a crew that hasn't read its job since. Nobody is alerted,
  so read the job again just before opening each valve.
- A valve is counted as shut and isn't, because its crew never shut it, a repair left it open, or it
  leaks. A valve further off that's really holding the water back can then be in a `to_open`.
- The trench is already wet by that count. Nothing is called back for it, even if a stuck valve, or one
  that a `closing` job has shut and not confirmed, is really helping to keep it dry.

So a crew that has lost its clearance has to stay out of the trench until it's cleared again.

## Bypasses

A *bypass* is a temporary hose to one building from another main, its *feed*. It supplies the building while
it's `connected` and its feed has water. A planner orders it, and a crew connects it. Once it's no longer
needed, a planner releases it, and a crew removes it.

The hospital's own main is east, so that can only be renewed with a bypass:

```sh
call $planner PUT /sections '{"sections": ["east", "south"]}'
call $ann GET '/plan?section=east'                      # refused, and `buildings` says who needs a bypass
bypass=/bypasses/$(call $planner POST /bypasses '{"building": "中央病院", "feed": "south"}' | field id)
call $ann GET '/plan?section=east&with_ordered=true'    # once it's laid: shut V3 and V4, and nobody loses water
call $ann POST $bypass/connect                          # it's laid and running

job=/jobs/$(call $ann POST /jobs '{"section": "east"}' | field id)
call $ann GET /outage                                   # the hospital is in `on_bypass`
for valve in V3 V4; do call $ann POST $job/shut "{\"valve\": \"$valve\"}"; done
call $ann POST $job/dig
call $ann POST $job/finish '{"outcome": "renewed"}'
call $planner POST $bypass/release                      # refused: east has no water yet
for valve in V3 V4; do call $ann POST $job/open "{\"valve\": \"$valve\"}"; done
call $planner POST $bypass/release
call $ann POST $bypass/remove                           # it's gone from the street
```

### When a bypass fails

Anyone who's logged in reports a burst hose by `POST /bypasses/:id/fail`, which is accepted whoever it
leaves dry. A `failed` bypass is like an `ordered` one: it supplies nobody, `with_ordered` counts it, and it
can be connected or released. While a protected building is dry or the household limit is passed, every
claim, wider plan and release of a bypass is refused.

Active jobs keep their stages and valves, so their crews are still told to shut valves and can be cleared to
dig. **The planner should postpone any job that needed the hose and hasn't been cleared.** `/outage` shows
who is dry, and each job's `loses_water` shows whose doing that is. If the building has a `released` hose
that's still in the street, stop the crew from taking it away. To count it again, confirm its removal, order
it and connect it.

## Accounts

The operator names a planner by starting the server with `PLANNER_NAME` and `PLANNER_PASSWORD`, and planners
add the crews. The password only counts the first time that a name is used. Another name adds another planner.

To replace a planner whose password has leaked, start the server with a new name and password, log in
with those, and remove the old one by `DELETE /planners/:name`. That ends their sessions at once, and
starting with the old name doesn't bring them back. Crews that they added keep their passwords, so look
through `GET /crews`, and remove any that you don't know by `DELETE /crews/:name`. Replace any whose password
that planner knew, by removing it and adding it again with a new one. If a crew can no longer log in, an
intruder may have taken its name, so replace it too. A planner then has to take the steps of the old crew's
active jobs. Check each `connected` bypass in the street, and report it failed if it isn't running.

## Routes

Bodies are JSON. Everyone who is logged in may read everything but the list of crews.

| Route | Who | What it does |
|-|-|-|
| `POST /login`, `POST /logout` | | Starts a session, given `name` and `password`, or ends it |
| `POST /crews`, `DELETE /crews/:name` | planner | Adds a crew, given `name` and `password`, or removes it. Its jobs go on |
| `GET /crews` | planner | Every crew's name, in byte order |
| `DELETE /planners/:name` | planner | Removes another planner. Their jobs go on. Removing yourself gets 409 `own_account` |
| `PUT /network`, `GET /network` | planner sets | The whole network, as in examples/ring.json. A valve is on a `pipe`, at the end that meets the junction `at` |
| `PUT /sections`, `GET /sections` | planner sets | The pipes still to renew, most urgent first |
| `GET /plan?section=…` | | What a claim would get now, or why it would be refused. With `with_ordered=true`, as if every ordered or failed bypass were connected |
| `POST /jobs` | | Claims `section`, or with `{}` the most urgent one that can be granted |
| `POST /jobs/:id/shut` | its crew | Confirms that `valve` is shut. On a `reopening` job, one that isn't called back gets `job_over` |
| `POST /jobs/:id/stuck` | its crew | Reports that `valve` won't shut. The `result` is `widened`, `postponed` or `halted`, or on a `reopening` job, `recorded` |
| `POST /jobs/:id/dig` | its crew | Asks for clearance to dig |
| `POST /jobs/:id/finish` | its crew | After a clearance: the pipe is whole again, and the `outcome` is `renewed` or `postponed` |
| `POST /jobs/:id/postpone` | its crew | Before any clearance: gives the job up |
| `POST /jobs/:id/cancel` | its crew alone | Before any valve is turned: ends the job at once, with none to open |
| `POST /jobs/:id/open` | its crew | Confirms that `valve` is open again. The last one ends the job |
| `GET /jobs`, `GET /jobs/:id` | | The active jobs, or any one job |
| `GET /history?from=…&limit=…` | | Every job, newest first. `from` is the last page's `next` |
| `GET /outage` | | Who may be without water, because of all the jobs together. `on_bypass` has the buildings that only a bypass is sure to supply |
| `GET /stuck-valves`, `POST /repairs` | planner repairs | Lists the stuck valves, or records that `valve` works again |
| `POST /bypasses`, `GET /bypasses` | planner orders | Orders a bypass to `building` from the pipe `feed`, or lists them, oldest first |
| `POST /bypasses/:id/connect` | | Confirms that an `ordered` or `failed` bypass is laid and running. Refused with `feed_dry` if its feed may be without water |
| `POST /bypasses/:id/fail` | | Reports that a `connected` bypass no longer carries water |
| `POST /bypasses/:id/release` | planner | Has an `ordered`, `connected` or `failed` bypass taken away. Refused, as a claim would be, unless the active jobs are harmless without it |
| `POST /bypasses/:id/remove` | | Confirms that a `released` bypass is gone, and takes it off the list |

A refusal is a 409 such as `{"error": "protected_building", "message": "…", "building": "中央病院",
"buildings": ["中央病院"]}`, where `buildings` has all the protected ones that would be cut off.
A claim or a step that repeats an `idempotency-key` gets 409 `already_done` and not its first reply,
which may be out of date, so read the job again.

A claim on the feed of a connected bypass gets `feeds_bypass`. An order gets 400 `bad_bypass` for an unknown
building or pipe or the building's own pipe, and `has_bypass` for a pair that's listed. A bypass's step at
another stage gets `wrong_stage`, and a network that lacks a listed bypass's building or feed gets
`bypass_listed`.

## Limits

The service allows 5,000 pipes, 20,000 buildings, 1,000 listed sections, 100 active jobs, 100 valves on
one boundary, 200 listed bypasses, 64 bytes in a name, and 10 MiB in a network's JSON.

- **A correction to the network may have to wait for the active jobs.** It's refused if it changes the pipes,
  valves or sources, or shows that those jobs do harm. Claims and `/outage` then go by the old network. Empty
  the list of sections to stop new claims, have the jobs postponed or finished and their valves opened, and
  send it again.
- **A full disk soon stops stuck reports too.** If the disk or the memory is full, a crew's claim gets 507.
  The steps of jobs and bypasses go on while the store's reserve lasts, which may be only a few dozen steps,
  though the write that first meets a full disk has to be sent again. Once the reserve is used, a stuck report
  gets 507 and withdraws no clearance, while `/healthz` still answers 200. So watch the disk's free space. If
  a report gets 507, warn the crews yourself, and send it again once there's room.
- **A valve that's confirmed open by mistake is forgotten.** Claims then count on it being open, and a stuck
  report on it gets `job_over`. Claim the section again, after listing it if it was renewed, and postpone that
  job. Then confirm its other valves open and report this one stuck, so that it counts as shut.
- **A valve that passes to a cut pipe's job isn't shown,** unless it's on a boundary. It can't be reported
  stuck either, until that job finishes and has it in `to_open`. If it leaks, warn that crew yourself.
- **The data folder can grow far beyond the data.** When 100 jobs of 100 valves each confirmed them without a
  pause, it once reached 8.7 GB, where other runs left 31 MB. No real crews work at that rate, but leave the
  disk plenty of room.

## What's proved and what's only tested

NOTES.md numbers the rules that must always hold. Rules 10 and 11 are proved in part, and the others in full,
which means that the compiler has checked them for every network and every order of requests. The proofs are
about the service's own records, so they rest on a true network and on each crew's word. Which section or
which halted job goes first is only tested. So are the lists of who loses water, and the HTTP and JSON
around each step.

| Rule | In short | How it's checked |
|-|-|-|
| 1, 2 | Only a bypass's failure cuts off a protected building or passes the limit. | Proved: `harms_only_by_a_failure` and `nobody_is_harmed` |
| 3 | A crew is cleared only while its valves are confirmed shut, and none is stuck. | Proved: `digs_only_when_shut` and `isolates_its_section` |
| 4 | Nobody is told to open a valve that's needed, or to shut one in a `to_open`. | Proved: `keeps_jobs_apart` and `is_safe_to_follow` |
| 5 | No valve that may be shut is forgotten. | Proved: `opens_only_by_confirming` and `remembers_what_was_touched` |
| 6 | Two crews never have the same section. | Proved: `keeps_jobs_apart` and `names_every_job` |
| 7 | A valve stays stuck until its repair. | Proved: `unsticks_only_by_repairing` |
| 8 | No release floods a cut pipe that confirmed valves keep dry. | Proved: `floods_no_trench`. Just which valves pass on is only tested. |
| 9 | A halted job gets its wider plan in the request that makes room. | Proved: `gives_room_to_halted_jobs`. Who goes first is only tested. |
| 10 | Reporting a released valve stuck withdraws no clearance. | Proved of `Board.report_stuck` and `Board.widen_halted`. That the route does no more is only tested. |
| 11 | A removed planner can do nothing, and one always remains. | Only tested, in src/scenes/accounts.tests, except for a proof that nobody removes themselves. |
| 12 | A bypass is released only if nobody is harmed without it. | Proved: `moves_bypasses_in_order` |
| 13 | A bypass counts only while it's connected and its feed has water. | Proved with rules 1 and 2, which count it so, and by `moves_bypasses_in_order`. `on_bypass` is only tested. |
| 14 | Nobody is cleared to dig up a connected bypass's feed. | Proved: `nobody_digs_up_a_feed` |
| 15, 16 | Only a job's claimant cancels it, never after a clearance, and it stays in the history. | Proved: `cancels_only_untouched_jobs` and `keeps_its_records` |
| 17 | Opening every `to_open` floods no cut pipe that's counted as dry. | Proved: `no_opening_floods_a_trench` |

### What's proved, in full

A pipe is "without water" if it's enclosed by shut valves, with no source inside. A building is if its
own pipe is, and so is the feed of each of its connected bypasses. src/drawing.stet says that in the
planner's own names.

The *drawing* is the network as the planner entered it. The *board* is the service's record of the active
jobs, their valves and the bypasses. A job *holds* each valve that may be shut on its account, so a valve is
released while a `reopening` job holds it.

**Of what's saved, after any sequence of requests** (src/state_rules.stet, src/board_rules.stet):

- The network that's searched has the saved drawing's pipes, valves, sources, buildings, households,
  protection and limit, and nothing else (src/network_rules.stet).
- Until a bypass fails, the jobs are *harmless*: whichever of their valves are shut, none of the drawing's
  protected buildings is without water, and no more households are than its limit allows. That counts no
  bypass that's ordered, failed or released.
- No job that's cleared to dig, or whose pipe may be cut, is on the feed of a connected bypass.
- A job that's cleared to dig has had every valve of its boundary confirmed shut, none of those is
  marked stuck, and they cut the section that it names off from every source.
- A valve that's released for reopening is held by no other job, and no two jobs have the same pipe.

**Of every change, by any route, including one that's added later:**

- Only a planner can change the drawing.
- Only a bypass's failure can stop the jobs being harmless. A change that adds a job, puts a new valve on
  a boundary, changes the network or releases a bypass always leaves them harmless.
- A job's record keeps its section and the crew that claimed it. Its outcome is only set as its work
  ends, and can only be `renewed` if it was cleared to dig. It's never removed from the history.
- Only whoever claimed a job can cancel it, and never if it was ever cleared to dig or had a
  valve confirmed shut. A cancelled job ends in that same change, which leaves the bypasses alone.
- Only a job's own crew or a planner can confirm a valve shut for it, have it cleared to dig, or end
  its work. Until its work ends, it keeps all of its valves, whatever other crews report.
- A job that has ever been cleared keeps all of its valves until it finishes, with its outcome recorded.
- A valve counts as shut until it's released and then confirmed open, by that job's crew or a planner, or
  until the last job that holds it is cancelled. One that a finished or postponed job passed on to another
  always has to be confirmed open.
- No valve is released if that would let water reach a pipe that may be cut, and that valves which were
  confirmed shut are keeping dry, whichever jobs they were shut for.
- A valve stays marked stuck until a planner records its repair.
- A bypass keeps its building and feed. Only a planner orders or releases it. It's only connected when
  it's ordered or failed, and its feed has water. It only fails when it's connected, and only leaves the
  list once it's released.
- A halted job isn't kept waiting: after any change that makes room, no job that's still halted could
  have its wider plan.
- Only the handlers of `/shut`, `/stuck`, `/dig`, `/finish`, `/postpone`, `/cancel`, `/open` and `/repairs`
  can call those steps of the board, each for the job and the valve that its request names. A stuck report
  may also postpone its own job (src/main.stet). Likewise a bypass's `/connect`, `/fail`, `/release` and
  `/remove`. The function that records outcomes is only given `cancelled` for a job that the board has
  cancelled.

**Of a job as a reply shows it** (src/view_rules.stet):

- Its `stage`, `boundary`, `to_shut`, `stuck` and `to_open` are the board's, with no valve left out. A
  `reopening` job's `to_shut` has just its called-back valves, and while it has any, `to_open` is empty.
- A valve in `to_shut` is among those that the supply was checked for, and is in nobody's `to_open`. One in
  `to_open` is held by no other job. If `stage` is `digging`, its `boundary` is confirmed, isn't stuck,
  and isolates its `section`.
- Opening everything in every `to_open` lets no water reach a pipe that may be cut, if that's dry by the
  count that calling back uses.

**Of the board's steps** (src/board.stet and its parts, src/supply.stet). A request may go on to try the
halted jobs, so it can still widen one of those.

- A new job gets the nearest valves that aren't stuck. The board grants it whenever those isolate the
  pipe, are harmless and aren't released, the pipe is free and feeds no connected bypass, and the
  limits on jobs and valves allow.
- Confirming, reporting a stuck valve, digging, finishing, postponing, opening and repairing are
  accepted whenever the job or the valve is ready for them.
- A job that has reported a stuck valve can't be cancelled. A new job can be, unless it's the last to
  hold a valve that the board has down as passed on. That it still can after other crews' steps is only
  tested. Cancelling itself changes no other job, and nothing at all if it's refused.
- A released valve can be confirmed shut just when it's called back. It's then known to be shut, and
  passes to just the jobs whose pipes called it back. A job that's left with no valve ends.
- Trying the halted jobs never fails, and changes no other job. One that's widened keeps its valves,
  and is neither cleared to dig nor given a confirmation.
- Recording a released valve as stuck withdraws no clearance, and itself takes no valve from any job.
- A bypass is listed whenever its pair is new and there's room, connected whenever it's ordered or failed
  and its feed has water, released whenever the jobs are harmless without it, and removed whenever it's
  released. Its failure is recorded whenever it's connected, and changes no job.
- The check for harm names just the protected buildings that would be cut off, in the network's order, or
  the true count of households.

**Of accounts** (src/accounts.stet): `DELETE /planners/:name` never removes its caller.

### Where the proofs stop

- They start from a new server, and take the store's word that it reads back what it saved. Nothing
  checks them against the saved data as the server runs.
- They take the server library's word for who is calling.
- The rules on a change know a step by what it changes. New code in src/board.stet that copied
  `finish` exactly would count as finishing.
- Once a clearance is withdrawn, a pipe is only dry by a count of valves that may be wrong (see "When a
  valve is called back").
- That the board accepts a step doesn't prove that its request succeeds. It can still run out of time,
  memory or disk, or fail a check at run time.
- A reply is right for the state that it was made from. It may be out of date when it's read.

### What's checked at run time

The server checks the limits on names, pipes, buildings and sections, that a network's numbers for its parts
are in range and agree with each other, and that a new job's id isn't in use.

### What's only tested

src/workday.tests plays random days through the real routes, with crews that act only on their last
reply, and compares every reply with a plain rulebook. src/model.tests plays longer days on the board
alone. Both look at where the water is after each step. Between them and the fixed examples, they test:

- That a good drawing isn't refused, and that a crew which names no section gets the most urgent one.
- Just which valves pass to the job on a cut pipe as another's work ends, and that the rest are released.
- Whether a stuck valve widens, postpones or halts each job that relied on it.
- That no job is needlessly kept from being cancelled, by another crew's steps or by a valve that has
  since been opened.
- The order in which halted jobs get room, and that each gets just the plan that a new claim would.
- Who is listed as losing water, for a plan, a job or the whole outage, who is in `on_bypass`, and the
  reason in a refusal.
- What a plan `with_ordered` answers, which orders get `bad_bypass`, that a new network keeps each
  bypass's building, and the order of the list of bypasses.
- That each path leads to the right handler, that it saves what was sent, and that its reply is made
  after the change and written as the right JSON.

Other tests cover who may call each route, simultaneous requests, crashes and retries, a full disk,
the limits of 100 jobs, 100 valves and 200 bypasses, and the largest network, also with 200 bypasses and
100 jobs active, 99 halted or 99 calling a valve back. That a removed planner can do nothing more, and that
one is left when two remove each other at once, is only tested. So is the list of crews.

Nothing can check that the drawing matches the street, that a crew turned the valve that it named or
turned none for a job that it cancels, or that a hose carries enough water.

## Where things are

Run `stet test --fix` after an edit. A change has to pass `stet prove --thorough`, and then
`stet test --thorough --scripts`.

| Where | What's there |
|-|-|
| src/main.stet | The start of the server, and the claims about which route may take each step |
| src/accounts, planning, claiming, steps, bypassing and overview | The routes |
| src/views and refusals | The replies |
| src/state | What's saved |
| src/board and its parts | The active jobs, valves and bypasses, and every step on them |
| src/drawing, network, layout, bypass and supply | The network, and where its water goes |
| src/*_rules.stet | The rules, as the prover reads them |
| src/scenes/ | The tests of the whole server, with a file for each subject. src/main.tests has those of every route |
| src/plain.tests and rulebook.tests | The slow, plain answers that the random days are compared with |
| test/ | The scripts that run the built server on the largest networks |
