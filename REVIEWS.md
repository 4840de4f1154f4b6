# Reviews

The owner has since decided gaps 1, 2, 3, 6 and 7, and README.md says what happens now.

## 2027-01-08, of 7c30eb4

**No bug found.** All of this was tried on the built server:

- README.md's examples, and about 1,400 random small towns with 15,600 jobs, bypasses, new networks and
  330 kills. A separate model of the real valves saw no harm, no wet trench under a clearance and no
  valve left shut. A claim with no section always got the first plan that was allowed.
- Repeated and reused idempotency keys, another crew's key, bad bodies and queries, odd crew names, and
  starting with a crew's or a removed planner's name.
- Data from the build before cancelling, two servers on one folder, and each data file cut short. A cut
  near the journal's end loses the last changes, and the log says that it was torn. A deeper one stopped
  the start.
- 5,000 pipes and 20,000 buildings, with 100 cleared jobs of 97 valves each, and then 95 of them halted.
  No request took over 0.2 s. 60 claims at once, each searching 900 refused sections, took 5.4 s in all,
  and got 60 different sections.

### For the owner to decide

These follow the rules as written, but could hurt someone. The worst is first. All but the last start
from README.md's ring, with its four pipes listed.

1. **A valve that's already in `to_open` isn't called back when a cut pipe comes to depend on it.** Ann is
   digging west and Bo north. Bo finishes, and his `to_open` is [V3]. Ann reports V2 stuck, so only V1
   and V3 now keep her trench dry. She's halted with `valve_being_opened`, and Bo's job still tells him to
   open V3, with no warning. Only once he has, and water can reach the cut pipe, is she told to shut it.
   Had she reported before he finished, V3 would have stayed shut. Should his job warn him, or take V3 back?
2. **A failed bypass can't be reported.** Bo confirms 中央病院's bypass from south as connected, and Ann
   claims east. If the hose bursts, or Bo confirmed the wrong one, the planner's release is refused with
   `protected_building`. `/outage` goes on listing the hospital in `on_bypass`, and new claims count on the
   hose. Any crew may confirm any bypass, and the list doesn't say who did.
3. **A planner's cancellation can cross with a crew at the valves.** Ann claims west and shuts V1. The planner
   cancels before she confirms it. Her `/shut` and `/stuck` get `job_over`, so nothing records the valve,
   and Bo's claim on south is granted. With V1 still shut, that cuts off the hospital, while `/outage`
   shows only Minami Tower. The ticket allows this. Should a late confirmation be recorded somewhere?
4. **Nobody is alerted.** When another crew's stuck report withdraws a clearance, a crew in the trench
   only learns of it by reading its job again.
5. **A list of sections that was prepared earlier brings back a renewed one.** Ann renews west. The planner
   then sends the old list in a new order, and Bo's claim with no section gets west again.
6. **A valve that's shut but not confirmed protects no other trench.** Pipes p0 to p3 run in a line from
   the source, with V0 to V3 at their near ends. Ann is digging p3, and Bo has claimed p0. She reports V3
   stuck, and has yet to shut V2. Bo has shut V0 without confirming it, and postpones. He's told to open it.

## 2027-01-08, of 04ec73a

**No bug found.** This looked where the review above didn't. The full disk was simulated, and the rest was
tried on the built server:

- A full disk under 50 and 99 jobs, and then a power cut. No job lost a step that had been accepted.
- Memory filled with 366,000 jobs, under a limit of 96 MB. Claims got 507 and a login got 503, but a job's
  steps and a restart worked.
- The data folder deleted, swapped or overwritten while in use, after which steps got 503, and reached
  through a link. Data with a halted job from a6405be and cba020e loaded, and those builds refused newer data.
- 32,000 claims and cancellations by 16 callers at once. The history's pages had each job once and in order,
  across new claims and a kill.
- 33 odd names for pipes, valves and buildings, through a whole job. Networks with a repeated field, a byte
  order mark, bad numbers or Shift JIS, which got 400.
- Logging out before a kill, guessed passwords, and a crew that was removed and added again during its job.
- 100 jobs that share one boundary of 100 valves, with 4,952 pipes and 20,000 protected buildings. One stuck
  report halted 99 of them in 0.09 s.
- 99 claims at once, each searching 900 sections that would cut off 20,000 protected buildings. In 12 s, 65
  were granted, and the server library held off 34 with 503. Another crew's steps took 0.03 s at most.

### For the owner to decide

These go on from the six above, and also follow the rules as written. The worst is first. Gaps 7, 8 and 10
start from README.md's ring.

7. **A crew that an intruder added can't be found.** Someone with a planner's leaked password adds the crew
   `x7qk`. The operator replaces that planner, as README.md says. No route lists the crews, the log doesn't
   have the name, and `DELETE /crews/:name` doesn't take an id. That crew can still read the network. It
   confirmed the hospital's ordered bypass as connected, which shows no name, and a claim on east was then
   granted. Should a planner be able to list the accounts?
8. **Claims go on being judged by a drawing that the planner has tried to correct.** Ann has west. The
   planner learns that Sakura Heights has 100 households, and the correction gets `too_many_households`.
   Bo's claim on north is granted, so 120 are dry under a limit of 60, while `/outage` says 30. Likewise, if
   the drawing has a pipe from W to B that isn't in the street, taking it out gets `jobs_active`, and a claim
   on south is granted, which cuts off the hospital. Should README.md say to empty the list of sections first?
9. **A full disk's reserve is soon used, and none of it is kept for stuck reports.** With 50 cleared jobs of
   four valves each it lasted 79 steps, and with 99 jobs, 36. A stuck report then got 507, so its job stayed
   `digging` and `/dig` answered 200. So did `/healthz`.
10. **A valve that's confirmed open by mistake is forgotten.** Ann finishes west, and confirms V2 open before
    she finds that it won't move. Her `/stuck` and `/shut` get `job_over`, and Bo's claim on south is
    granted, which cuts off the hospital. As in gap 3, a valve can only be reported for a job that has it.
11. **A valve that passes to a cut pipe's job is shown nowhere.** On gap 6's line, Ann is digging p3 and Bo
    p0. She reports V3 stuck, and he finishes, so V1 passes to her and alone keeps her trench dry. `/jobs`
    doesn't mention V1. If it leaks, her report gets `not_on_boundary`, and his gets `job_over`.
12. **The data folder can grow far beyond the data.** Those 100 jobs on one boundary had names of 64 bytes,
    and confirmed their valves without a pause. In two runs of five the folder ended at 31 MB. One reached
    8.7 GB, and two were stopped at about 0.9 GB, which a minute's rest didn't shrink. No real crews work at
    that rate, so it isn't counted as a bug.
