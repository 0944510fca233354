# Reviews

## 2027-01-07, at c24cf44

### What I tried
All of it was from Rust, with callers that aren't committed.
- 30,000 random ports with cut-offs, breakdowns, ties and drives of no length. Nothing panicked, and
  pausing, reporting and copying changed nothing.
- 3,000 of them second by second, with wrong orders, added machines and 18,000 moved cut-offs, also
  after gridlocks. What was rolled, and what each ship sailed with, matched a model of my own.
- 18,900 moved cut-offs against the edited scenario, under rules that ignore `connections`. 81 differed
  in their reports. In the 12 such cases that I looked at, a truck was broken at the move, which
  NOTES.md allows for.
- One 50,000 s breakdown in each of 60,000 ports. Each of the 16,261 ships that it cost 30,000 s or
  more put at least 70% of that down to the breakdown.
- A parked spare with and without breakdowns, larger ships, and the demo at `longhaul` and `hub`.

### Bugs
**1. A week of large ships takes minutes.**
- Input: in hosts/rust/src/ports.rs, set `CALL_SIZE` to 3000 and `SHIPS_PER_BERTH` to 3. Play
  `Port { berths: 6, cranes_per_berth: 6, trucks_per_berth: 20, blocks_per_berth: 12, ..LONGHAUL }.week(1)`
  to the end with `Rules::Simple`, in a release build. That's 108,000 lifts, on ships of a size that
  a large terminal sees.
- Right answer: well under a minute. With the constants left alone, that port's 28,800 lifts take
  5.6 s, and README.md gives 15 s for 48,000. A planner plays a week for each choice and each seed.
- What it did: it finished in 294 s, of which the callback took 0.8 s. 258 s passed just before
  requests for empty trucks. It's the ships' size that costs: in a generator of my own, 108,000 lifts
  on 18 ships took 255 s, and 105,600 on 132 ships took 50 s.

**2. A parked machine's breakdown moves blame between other causes, by more than rounding.**
- Input: a berth and the gate at (0, 0), and empty blocks at (0, 100) and (0, 6000). There's a quay
  crane (600 s), a yard crane at the near block (40 s), a gate lane, and a truck at the berth
  (36 km/h) with an outage at 1,201 that lasts 600. A ship with `max_cranes` 1 arrives at 0 to unload
  1 and 2. The quay crane unloads whenever it can. The loaded truck waits until 1,200, and delivers
  to the near block. The lane is parked at 0, and the rest is `Rules::Simple`. Play that twice, the
  second time giving the lane an outage at 1,400 that lasts 200.
- Right answer: the same causes, to a second or so. README.md says that the time "goes where it would
  if the machine were sound", and that such a breakdown can only change how a second is rounded.
- What it did: the ship sails at 1,820 both times. With the lane sound, it reports `TruckBreakdown`
  310 and `ToldToWait` 310. With the outage, it's `ToldToWait` 356 and `TruckBreakdown` 264.
- It's small. A parked lane's breakdowns moved a cause by over 2 s in 25 of the 30,000 random ports,
  and by 15 s at most. A parked truck's moved nothing at the four sample ports, with seed 1.

### For the owner to decide
README.md or NOTES.md allows each of these. I tried them, and each could hurt.
- **One road export can hide a ten-hour breakdown.** A loads 1 off B, whose crane breaks for 36,000 s,
  so 1 comes off at 36,060. A also loads 2, by road. If 2 gets to the gate at 36,059, A blames
  `QuayCraneBreakdown` for 36,000 s. At 36,060 that's all `LateCargo`. A sails at 36,540 either way.
- **Rules that poll never see a gridlock.** In a port with no yard crane, `Wait` gives `Gridlock`.
  With `WaitUntil(now + 60)` in its place, the run is `Paused` after two weeks, and names nobody.
- **A wrapped index loses the run.** `Collect { ship: usize::MAX }` closes it, where SPEC.md has an
  impossible order refused with a reason.
- **Rolled cargo can be blamed by a ship that never waited for it.** A ship with `max_cranes` 4 has
  one 60 s lift, and three late exports that are rolled at 59. It sails at 60, and reports `lifting`
  16 and `LateCargo` 44.

## 2027-01-07, second review, at b4eb199

The code is the same as above, so those two bugs stand. I looked elsewhere.

### What I tried
All of it was from Rust, with callers that aren't committed. Only what's listed further down went wrong.
- Playing other runs inside a callback, a callback that panics, copies on four threads, arguments out
  of range, the largest and smallest container numbers, and odd names.
- Memory over 4,000 dropped copies, a report every 10 s, and a refusal before every order.
- Random breakdowns for 203 seeds: no two machines or seeds had the same, and the means were right.
- The four sample ports with 25 seeds and both rules, about half with more yard cranes bought midweek.
  All finished.
- 40,000 random ports, of which 36,702 finished. None of those blamed something that it didn't have,
  such as digging with no shift. Starting later, or listing the ships backward, changed no blame.
- 54 mixes of cranes, trucks and yard speeds, comparing the blame with what each purchase saves.
- Ten berths with a gate queue of 21,000, 1,000 more trucks, large blocks or a slow yard: 16 to 41 s,
  where the plain port took 18. Rules that poll every 10 s took 75 s, for five times the requests.

### Bug
**A ten-hour breakdown is blamed for twenty hours of one ship's delay, and its late cargo vanishes.**
- Input: two berths and the gate at (0, 0), with `road_speed` 36, and a block of 200 empty stacks, five
  high, at (0, 1000). In this order, there's a quay crane at each berth (60 s), a yard crane (40 s), a
  gate lane (30 s), and one truck at (0, 0) (36 km/h) with an outage at 36,000 that lasts 36,000. Ship A
  arrives at 0 for berth 1, to load 1 and 2. Ship B arrives at 36,000 for berth 0, to unload 1. Both have
  `max_cranes` 1. Container 2 gets to the gate at 35,900. Play it to the end with `Rules::Simple`.
- Right answer: for A, about 36,000 s each of `LateCargo` and `TruckBreakdown`. For its first ten hours
  B hadn't arrived, and nothing was broken. With no outage, A reports `LateCargo` 36,060 and sails at
  36,640, so the breakdown costs it just 36,000 s. SPEC.md says that blame must land on the real holdup.
- What it did: A sails at 72,640, and reports `TruckBreakdown` 71,930 and `LateCargo` 70. A planner
  would spend on trucks to save ten hours that only the ships' schedule can save. Swap the two ships'
  berths, and A sails in the same second, with 36,000 of each.
- README.md's rule for a wait on another ship can be read to give this, so its wording may need to
  change too. But I can't see an owner wanting one outage charged to one ship twice.
- It's rare. In 5 of the random ports, a ship blamed a kind of breakdown for over 2 s more than all such
  machines were broken. That check would miss a smaller double count.

### For the owner to decide
README.md or NOTES.md allows each of these. I tried them, and each could hurt.
- **The blame can say "crane" where one truck saves five times as much.** This is SPEC.md's own
  question. `Port { cranes_per_berth: 1, trucks_per_berth: 2, ..LONGHAUL }.week(1)` blames quay cranes
  for 459 h and trucks for 193 h. Another crane saves 40 or 51 h, depending on its berth, and one more
  truck saves 248 h. Seeds 2 and 3 are alike. While the one crane lifts, the ship's three empty spots
  count as too few cranes, though there are no trucks to feed more. Comparing copies gives the right answer.
- **A ship in between dilutes a breakdown.** At the bug's port, with five sound trucks, A unloads 600
  from 0, and its crane breaks at 100 for 3,600 s. C arrives at 36,100 for that berth, to unload one, and
  blames the breakdown for all 3,500 s of its wait. Add a ship that arrives at 1 with one lift, and C
  reports `BerthTaken` 3,269 and `QuayCraneBreakdown` 327. With no breakdown, C doesn't wait either way.
- **A block that nobody uses moves blame.** Add a block with no stacks and no crane, at (10000, 0), to
  `slow-yard` with seed 1. The ships are in port for 300.5 h as before, but the trucks' share falls from
  7.4 h to 3.0 h, and the yard's rises to match. The other sample ports move by 0.2 h at most.
