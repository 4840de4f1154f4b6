# Reviews

## 2027-01-08, of 7c30eb4

**No bug found.** All of this was tried on the built server:

- README.md's examples, and about 1,400 random small towns with 15,600 jobs, bypasses, new networks and
  330 kills. A separate model of the real valves saw no harm, no wet trench under a clearance and no
  valve left shut. A claim with no section always got the first plan that was allowed.
- Repeated and reused idempotency keys, another crew's key, bad bodies and queries, odd crew names, and
  starting with a crew's or a removed planner's name.
- Data from the build before cancelling, two servers on one folder, and each data file cut short. A cut
  near the journal's end loses the last changes, and the log says that it was torn. A deeper one stopped
  the start.
- 5,000 pipes and 20,000 buildings, with 100 cleared jobs of 97 valves each, and then 95 of them halted.
  No request took over 0.2 s. 60 claims at once, each searching 900 refused sections, took 5.4 s in all,
  and got 60 different sections.

### For the owner to decide

These follow the rules as written, but could hurt someone. The worst is first. All but the last start
from README.md's ring, with its four pipes listed.

1. **A valve that's already in `to_open` isn't called back when a cut pipe comes to depend on it.** Ann is
   digging west and Bo north. Bo finishes, and his `to_open` is [V3]. Ann reports V2 stuck, so only V1
   and V3 now keep her trench dry. She's halted with `valve_being_opened`, and Bo's job still tells him to
   open V3, with no warning. Only once he has, and water can reach the cut pipe, is she told to shut it.
   Had she reported before he finished, V3 would have stayed shut. Should his job warn him, or take V3 back?
2. **A failed bypass can't be reported.** Bo confirms 中央病院's bypass from south as connected, and Ann
   claims east. If the hose bursts, or Bo confirmed the wrong one, the planner's release is refused with
   `protected_building`. `/outage` goes on listing the hospital in `on_bypass`, and new claims count on the
   hose. Any crew may confirm any bypass, and the list doesn't say who did.
3. **A planner's cancellation can cross with a crew at the valves.** Ann claims west and shuts V1. The planner
   cancels before she confirms it. Her `/shut` and `/stuck` get `job_over`, so nothing records the valve,
   and Bo's claim on south is granted. With V1 still shut, that cuts off the hospital, while `/outage`
   shows only Minami Tower. The ticket allows this. Should a late confirmation be recorded somewhere?
4. **Nobody is alerted.** When another crew's stuck report withdraws a clearance, a crew in the trench
   only learns of it by reading its job again.
5. **A list of sections that was prepared earlier brings back a renewed one.** Ann renews west. The planner
   then sends the old list in a new order, and Bo's claim with no section gets west again.
6. **A valve that's shut but not confirmed protects no other trench.** Pipes p0 to p3 run in a line from
   the source, with V0 to V3 at their near ends. Ann is digging p3, and Bo has claimed p0. She reports V3
   stuck, and has yet to shut V2. Bo has shut V0 without confirming it, and postpones. He's told to open it.
