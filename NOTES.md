# Notes

## Open questions about the spec
- **What if a valve turns out to be stuck after a crew has been cleared to dig?** The spec offers a
  wider plan or a postponement, but postponing reopens valves onto a pipe that may be cut. So the
  clearance is withdrawn, and if no wider plan is allowed the job is *halted* with its valves shut.
- **Is "supplied" about pressure?** Here a building has water if any open route joins it to a source.
  Pressure, flow and one-way valves aren't modelled.
- **Is the household limit for each job, or for all together?** It's taken to be for all together.
- **Is a section one pipe?** It's taken to be one. A longer run is listed as several sections.
- **Who may use the service?** One server is one utility, with one network. The operator names a
  planner, who adds the crews. Nobody can sign themselves up.
- **Should a planner be removable, or able to change a password?** Neither is built, so one who leaves
  keeps full access. The alternative is for the operator's settings to replace the planner at startup.
- **Should a halted job be widened as soon as there's room?** It waits for its valve to be reported
  again, and a new claim may take the room first. The alternative is to try it before every claim.
- **May a crew report any valve stuck?** Only one on its job's boundary, so a second bad valve goes
  unrecorded if the first has postponed the job. Allowing any would let any crew stop any dig.
- **May a planner protect a building that's already without water?** That's refused until the jobs
  have ended, so as to keep rule 1. The alternative is to accept it and flag those jobs.
- **How much may one crew claim?** It may have all 100 jobs, and the history is kept for good, in
  memory, at about 250 bytes a job. The alternatives are a quota, or dropping old jobs.

## Rules that must always hold
1. A protected building never loses water, whichever of the crews' valves are shut at the moment.
2. No more households are without water than the limit allows, counting every job together.
3. A crew is cleared to dig only while it has confirmed every valve around its section shut, and
   none of those is known to be stuck.
4. Nobody is told to open a valve that another job needs, or to shut one that's being opened.
5. No valve is forgotten: one that a crew was told to shut counts as shut until it's confirmed open.
6. Two crews never have the same section.
7. A valve that's reported stuck stays marked so until a planner records its repair.
8. No valve is released if that would let water reach a pipe that may be cut, and that valves which
   were confirmed shut are keeping dry, whichever jobs they were shut for.

## Other rules
- A network is refused if some pipe has no route to a source, or one end of a pipe has two valves.
- While jobs are active, a new network must have the same valves, and the same pipes and sources in
  the same order. Its buildings and limit may differ, if the active jobs still keep rules 1 and 2.
- A new network must have every pipe that's listed for renewal.
- A stuck valve stays on the list even if a new network leaves it out, since the next may have it
  again. Recording its repair takes it off.
- Each job confirms its own valves, even one that another job has already confirmed.
- A job that ends its work must confirm each of its valves open, even one that it never confirmed
  shut. A valve that won't open keeps the job active, and goes on counting as shut.
- Where rule 8 stops a release, the shut valves that are nearest to the cut pipe pass to its job. That
  job opens them when its own work ends, even if it has shut a wider boundary meanwhile.
- A renewed section leaves the list, and listing it again asks for it to be renewed again. A
  postponed one keeps its place, and can be claimed once its job has ended.
- Taking a section off the list doesn't stop its job. Nor does removing its crew.
- A stuck report is about the valve, so every job with it on its boundary is planned again. Only the
  reporting job is ever postponed by it. Another that can't be widened is halted.
- A wider plan has to pass the same checks as a new claim, including the limit of 100 valves.
  It's made afresh from the valves that work, so after a repair a `widened` plan may be narrower.
- A halted job isn't tried again by itself. Reporting its valve stuck again tries the wider plan again.
