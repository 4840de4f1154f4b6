# Notes

## Rules that must always hold
1. Only a bypass's failure can cut off a protected building, whichever of the crews' valves are shut.
2. Only a bypass's failure can pass the household limit, counting every job together.
3. A crew is cleared to dig only while it has confirmed every valve around its section shut, and
   none of those is known to be stuck.
4. Nobody is told to open a valve that another job needs, or to shut one that's in a `to_open`.
5. No valve is forgotten: one that a crew was told to shut counts as shut until it's confirmed open, or
   until every job that has held it since it was last open is cancelled.
6. Two crews never have the same section.
7. A valve that's reported stuck stays marked so until a planner records its repair.
8. No valve is released if that would let water reach a pipe that may be cut, and that valves which
   were confirmed shut are keeping dry, whichever jobs they were shut for.
9. After a request that makes room, no job that's still halted could have its wider plan. Such a plan
   keeps rules 1 and 2, like any other.
10. Reporting a released valve as stuck never withdraws anyone's clearance.
11. A removed planner can do nothing more, and one planner always remains.
12. A bypass is only released if, without it, no protected building is dry and the limit isn't passed.
    So while a failure has done such harm, none is released, even one that nobody needs.
13. A bypass counts only from when it's confirmed connected until it fails or a planner releases it, and
    only while its feed has water. So nothing is granted on the strength of a failed one.
14. No crew is cleared to dig up the feed of a connected bypass.
15. A job that was ever cleared to dig is never cancelled.
16. Only whoever claimed a job can cancel it, and it stays in the history.
17. Opening everything in every `to_open` never lets water reach a cut pipe that's dry, counting as shut
    the valves that are known to be shut and the released ones, but no stuck one.

## Other rules

### The network
- One server is one utility, with one network. Nobody can sign themselves up.
- A pipe has water if any open route joins it to a source. A bypass never supplies a pipe. Pressure, flow
  and one-way valves aren't modelled.
- A network is refused if some pipe has no route to a source, or one end of a pipe has two valves.
- A new network must have every pipe that's listed for renewal, and then the building and the feed of
  every listed bypass. Both are checked before the active jobs are. It may move a building onto its
  bypass's feed, and that bypass then adds nothing.
- While jobs are active, a new network must have the same valves, and the same pipes and sources in
  the same order. Its buildings and limit may differ, if the active jobs then leave no protected
  building dry and keep to the limit. So it can't protect a building that's without water, and it has to
  end any such harm that a bypass's failure has done.

### Sections and claims
- A section is one pipe. A longer run is listed as several sections.
- A renewed section leaves the list, and listing it again asks for it to be renewed again. A
  postponed or cancelled one keeps its place, and can be claimed once its job has ended.
- Taking a section off the list doesn't stop its job.
- A section that's taken, or one job too many, is refused as that, even if it also feeds a bypass.
- A crew has no quota, so it may have all 100 jobs.

### A job's valves
- Each job confirms its own valves, even one that another job has already confirmed.
- A job that's finished or postponed must confirm each of its valves open, even one that it never
  confirmed shut. One that won't open, or is then reported stuck, keeps the job `reopening` with its
  outcome, and for the supply it counts as shut until it's confirmed open.
- Where rule 8 stops a release, the shut valves that are nearest to the cut pipe pass to its job. That
  job opens them when its own work ends, even if it has shut a wider boundary meanwhile.
- A called-back valve is still released until it's confirmed shut, so a plan that needs it gets
  `valve_being_opened`. Confirming it a second time gets `job_over`, since it has passed on by then.
- A job can't be cancelled once a valve has been confirmed shut or reported stuck for it, even by a
  planner, and even if that confirmation was withdrawn or the valve repaired. A refused report doesn't
  count, and nor does another job's that widened or halted it. Nor can it be cancelled while it alone holds
  a valve that a finished or postponed job passed on, whether or not that job confirmed it.

### Stuck valves and halted jobs
- A stuck valve stays on the list even if a new network leaves it out, since the next may have it again.
- A stuck report is about the valve, so every job with it on its boundary loses any clearance, and is
  planned again. One that can't have a wider plan is *halted*, with its valves as they are. The reporting
  job is postponed instead, unless it was ever cleared, since its pipe may then be cut.
- A wider plan has to pass the same checks as a new claim, including the limit of 100 valves.
  It's made afresh from the valves that work, so after a repair a `widened` plan may be narrower. A halted
  job whose own stuck valves are all repaired goes on with its old boundary.
- The halted jobs are tried at the end of every opening, cancellation, repair, new network, stuck report,
  connection of a bypass and confirmation of a called-back valve, and at no other time, even if an older
  build saved one that has room. Those whose pipe may be cut go first, and then the rest, each in the order
  of their claims. Each try counts the plans just given, and may take the room that a cancelled section
  would need again. One that doesn't fit holds up neither the request, the next job nor a new claim.

### Bypasses
- A bypass is listed from its order until its removal. At any stage it counts toward the 200, and keeps
  its pair from being ordered again. So with 200 listed and none released, no more can be ordered while
  rule 12 stops every release.
- A released bypass isn't called back when another fails, and its removal is still accepted.
- A job may shut off a connected bypass's feed without digging it up, if rules 1 and 2 still hold. The
  bypass stays `connected`, and counts again once the feed has water.
- The feed of a released or failed bypass may be claimed and dug up before the hose is removed.
- A plan `with_ordered` gives halted jobs their room first, as connecting the bypasses would. It also counts
  a bypass whose feed is dry now. That supplies nobody, but its feed gets `feeds_bypass`.
