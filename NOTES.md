# Notes

## Open questions about the spec
- **May a bypass that nobody needs be released while a failure has left someone dry?** For now no bypass
  can be, as rule 12 says. So if 200 are listed, no new one can be ordered until that harm has ended. The
  failed one can still be connected again.
- **Should a released bypass be called back if another fails?** A hospital's second hose may have been
  released, but still be in the street, when the first bursts. For now it stays `released`, and its removal
  is accepted, since its pair can't be ordered again until then. README.md tells the planner to stop the crew.

## Rules that must always hold
1. Only a bypass's failure can cut off a protected building, whichever of the crews' valves are shut.
2. Only a bypass's failure can pass the household limit, counting every job together.
3. A crew is cleared to dig only while it has confirmed every valve around its section shut, and
   none of those is known to be stuck.
4. Nobody is told to open a valve that another job needs, or to shut one that's in a `to_open`.
5. No valve is forgotten: one that a crew was told to shut counts as shut until it's confirmed open, or
   until every job that has held it since it was last open is cancelled.
6. Two crews never have the same section.
7. A valve that's reported stuck stays marked so until a planner records its repair.
8. No valve is released if that would let water reach a pipe that may be cut, and that valves which
   were confirmed shut are keeping dry, whichever jobs they were shut for.
9. After a request that makes room, no job that's still halted could have its wider plan. Such a plan
   keeps rules 1 and 2, like any other.
10. Reporting a released valve as stuck never withdraws anyone's clearance.
11. A removed planner can do nothing more, and one planner always remains.
12. A bypass is only released if, without it, no protected building is dry and the limit isn't passed.
13. A bypass counts only from when it's confirmed connected until it fails or a planner releases it, and
    only while its feed has water. So nothing is granted on the strength of a failed one.
14. No crew is cleared to dig up the feed of a connected bypass.
15. A job that was ever cleared to dig is never cancelled.
16. Only whoever claimed a job can cancel it, and it stays in the history.
17. Opening everything in every `to_open` never lets water reach a cut pipe that's dry, counting as shut
    the valves that are known to be shut and the released ones, but no stuck one.

## Other rules
- One server is one utility, with one network. The operator names the planners, who add the crews.
  Nobody can sign themselves up.
- A pipe has water if any open route joins it to a source. A building has water if its own pipe does, or
  the feed of one of its connected bypasses. A bypass never supplies a pipe. Pressure, flow and one-way
  valves aren't modelled.
- The household limit is for all the jobs together.
- A section is one pipe. A longer run is listed as several sections.
- A crew has no quota, so it may have all 100 jobs. The history is kept for good.
- A building that's without water can't be made protected until it has water again.
- A network is refused if some pipe has no route to a source, or one end of a pipe has two valves.
- While jobs are active, a new network must have the same valves, and the same pipes and sources in
  the same order. Its buildings and limit may differ, if the active jobs then leave no protected
  building dry and keep to the limit. So while a failure has done such harm, it has to end that harm.
- A new network must have every pipe that's listed for renewal, and then the building and the feed of
  every listed bypass. Both are checked before the active jobs are. It may move a building onto its
  bypass's feed, and that bypass then adds nothing.
- A stuck valve stays on the list even if a new network leaves it out, since the next may have it
  again. Recording its repair takes it off.
- Each job confirms its own valves, even one that another job has already confirmed.
- A job that's finished or postponed must confirm each of its valves open, even one that it never
  confirmed shut. A valve that won't open keeps the job active, and goes on counting as shut.
- A job can't be cancelled once a valve has been confirmed shut or reported stuck for it, even if that
  confirmation was withdrawn or the valve repaired. A planner's report counts, and a refused one doesn't.
  A job that was only widened or halted by another job's report can still be cancelled.
- A valve that a finished or postponed job passed on may be shut, whether or not that job confirmed it.
  A job that holds it can be cancelled only while another job holds it too. The last gets `cannot_cancel`.
- Where rule 8 stops a release, the shut valves that are nearest to the cut pipe pass to its job. That
  job opens them when its own work ends, even if it has shut a wider boundary meanwhile.
- A renewed section leaves the list, and listing it again asks for it to be renewed again. A
  postponed or cancelled one keeps its place, and can be claimed once its job has ended.
- Taking a section off the list doesn't stop its job. Nor does removing the crew or the planner who
  claimed it.
- A valve that sticks after a clearance withdraws it. If no wider plan is allowed, the job is *halted*
  with its valves shut, since postponing would reopen them onto a pipe that may be cut.
- A stuck report is about the valve, so every job with it on its boundary is planned again. Only the
  reporting job is ever postponed by it. Another that can't be widened is halted.
- A wider plan has to pass the same checks as a new claim, including the limit of 100 valves.
  It's made afresh from the valves that work, so after a repair a `widened` plan may be narrower.
- Every opening, cancellation, repair, new network, stuck report, connection of a bypass and confirmation
  of a called-back valve ends by trying the halted jobs' wider plans. So a halted job may take the room
  that a cancelled section would need to be claimed again. A stuck report can make room too, since a plan
  then goes around that valve. It first deals with the jobs that relied on its valve.
- Halted jobs whose pipe may be cut are tried first, and then the rest, each in the order of their
  claims. Each try counts the plans just given. A job that gets one goes to `closing`. One that doesn't
  stays halted, and holds up neither the request, the next job nor a new claim.
- A halted job whose own stuck valves are all repaired goes on with its old boundary.
- A job that an older build saved as halted waits for the next of those seven requests, even if it has
  room already.
- A crew may also report one of its job's released valves as stuck. The job keeps its stage, outcome and
  valves. For the supply, that one counts as shut until it's confirmed open.
- A called-back valve is still released until it's confirmed shut, so a plan that needs it gets
  `valve_being_opened`. Confirming it a second time gets `job_over`, since it has passed on by then.
- A planner may remove any planner but themselves. Starting the server with a removed planner's name
  doesn't bring them back. The crews that they added are left alone.
- A bypass is listed from its order until its removal. At any stage it counts toward the 200, and keeps
  its pair from being ordered again.
- A section that's taken, or one job too many, is refused as that, even if it also feeds a bypass.
- A job may shut off a connected bypass's feed without digging it up, if rules 1 and 2 still hold. The
  bypass stays `connected`, and counts again once the feed has water.
- A plan `with_ordered` also counts an ordered or failed bypass whose feed is dry now. That supplies
  nobody, but its feed gets `feeds_bypass`.
- A plan `with_ordered` gives halted jobs their room first, as connecting the bypasses would.
- The feed of a released or failed bypass may be claimed and dug up before the hose is removed.
