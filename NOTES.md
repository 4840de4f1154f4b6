# Notes

## Open questions about the spec
- **Should a plan `with_ordered` give halted jobs their room first?** Connecting the bypasses would, so
  the plan does too, and shows what a claim would then get. The alternative is to leave halted jobs as
  they are, which can promise room that a claim won't find.
- **May a crew dig up the feed of a bypass that's released, but not yet removed?** The ticket only
  guards the feed of a connected one, so it may, though the hose may still be in the street.

## Rules that must always hold
1. A protected building never loses water, whichever of the crews' valves are shut at the moment.
2. No more households are without water than the limit allows, counting every job together.
3. A crew is cleared to dig only while it has confirmed every valve around its section shut, and
   none of those is known to be stuck.
4. Nobody is told to open a valve that another job needs, or to shut one that's being opened.
5. No valve is forgotten: one that a crew was told to shut counts as shut until it's confirmed open.
6. Two crews never have the same section.
7. A valve that's reported stuck stays marked so until a planner records its repair.
8. No valve is released if that would let water reach a pipe that may be cut, and that valves which
   were confirmed shut are keeping dry, whichever jobs they were shut for.
9. After a request that makes room, no job that's still halted could have its wider plan. Such a plan
   keeps rules 1 and 2, like any other.
10. Reporting a valve in `to_open` never withdraws anyone's clearance.
11. A removed planner can do nothing more, and one planner always remains.
12. Nobody is told to take away a bypass that's needed: rules 1 and 2 hold without any released one.
13. A bypass counts only from when it's confirmed connected until a planner releases it, and only while
    its feed has water.
14. No crew is cleared to dig up the feed of a connected bypass.

## Other rules
- One server is one utility, with one network. The operator names the planners, who add the crews.
  Nobody can sign themselves up.
- A pipe has water if any open route joins it to a source. A building has water if its own pipe does, or
  the feed of one of its connected bypasses. A bypass never supplies a pipe. Pressure, flow and one-way
  valves aren't modelled.
- The household limit is for all the jobs together.
- A section is one pipe. A longer run is listed as several sections.
- A crew has no quota, so it may have all 100 jobs. The history is kept for good.
- A building that's without water can't be made protected until it has water again.
- A network is refused if some pipe has no route to a source, or one end of a pipe has two valves.
- While jobs are active, a new network must have the same valves, and the same pipes and sources in
  the same order. Its buildings and limit may differ, if the active jobs still keep rules 1 and 2.
- A new network must have every pipe that's listed for renewal, and then the building and the feed of
  every listed bypass. Both are checked before the active jobs are. It may move a building onto its
  bypass's feed, and that bypass then adds nothing.
- A stuck valve stays on the list even if a new network leaves it out, since the next may have it
  again. Recording its repair takes it off.
- Each job confirms its own valves, even one that another job has already confirmed.
- A job that ends its work must confirm each of its valves open, even one that it never confirmed
  shut. A valve that won't open keeps the job active, and goes on counting as shut.
- Where rule 8 stops a release, the shut valves that are nearest to the cut pipe pass to its job. That
  job opens them when its own work ends, even if it has shut a wider boundary meanwhile.
- A renewed section leaves the list, and listing it again asks for it to be renewed again. A
  postponed one keeps its place, and can be claimed once its job has ended.
- Taking a section off the list doesn't stop its job. Nor does removing the crew or the planner who
  claimed it.
- A valve that sticks after a clearance withdraws it. If no wider plan is allowed, the job is *halted*
  with its valves shut, since postponing would reopen them onto a pipe that may be cut.
- A stuck report is about the valve, so every job with it on its boundary is planned again. Only the
  reporting job is ever postponed by it. Another that can't be widened is halted.
- A wider plan has to pass the same checks as a new claim, including the limit of 100 valves.
  It's made afresh from the valves that work, so after a repair a `widened` plan may be narrower.
- Every opening, repair, new network, stuck report and connection of a bypass ends by trying the halted
  jobs' wider plans. A stuck report can make room too, since a plan then goes around that valve. It
  first deals with the jobs that relied on its valve.
- Halted jobs whose pipe may be cut are tried first, and then the rest, each in the order of their
  claims. Each try counts the plans just given. A job that gets one goes to `closing`. One that doesn't
  stays halted, and holds up neither the request, the next job nor a new claim.
- A halted job whose own stuck valves are all repaired goes on with its old boundary.
- A job that an older build saved as halted waits for the next of those five requests, even if it has
  room already.
- A crew may also report a valve in its job's `to_open` as stuck. The job keeps its stage, outcome and
  `to_open`, and the valve counts as shut until it's confirmed open.
- A planner may remove any planner but themselves. Starting the server with a removed planner's name
  doesn't bring them back. The crews that they added are left alone.
- A bypass is listed from its order until its removal. At any stage it counts toward the 200, and keeps
  its pair from being ordered again.
- A section that's taken, or one job too many, is refused as that, even if it also feeds a bypass.
- A job may shut off a connected bypass's feed without digging it up, if rules 1 and 2 still hold. The
  bypass stays `connected`, and counts again once the feed has water.
- A plan `with_ordered` also counts an ordered bypass whose feed is dry now. That supplies nobody, but
  its feed gets `feeds_bypass`.
