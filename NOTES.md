# Notes

## Open questions
- May a cured zone keep its heater on for a while, with `switch_off`? A heater that's off can't cool, so
  the resin's remaining heat can scorch the zone, against rule 5. For now it stays on until it's safe
  (rule 12), with a row such as `cured; keep 50 °C for 12 min`, which the ticket doesn't have.
- Does switching off have to be safe until `max_minutes`, or only until the mold opens? For now it's
  `max_minutes`, as for any schedule, so that a late opening does no harm. The other answer would switch a
  few heaters off sooner.
- Should the finer run also take the mold away at the opening time? For now it leaves it on until `max_minutes`,
  so rule 14 rests on the job's own steps and slices, with no margin, and no warning if they're too coarse for it.

## Rules that always hold
1. Hardening never reverses, and never exceeds 100%.
2. A schedule passes only if every layer cures enough and stays under the temperature limit, both
   with the time step and with half of it, in nominal and in every variant.
3. The passing list, waits and all, is identical to the plain version's.
4. No passing schedule is shorter than the one that's printed for its zone.
5. The mold never opens on a zone that's still soft, and no zone scorches while it waits, in nominal or
   in any variant, with its heater on or off.
6. No plan relies on a setpoint that goes hotter, or climbs faster, than its heater can, in any variant. So at
   each step of every run in a variant that's colder than the job, the setpoint is the lower of the timetable's
   and the heater's fastest ramp from that variant's room.
7. However short the time step is, rounding loses none of a slow cure or a slow change in temperature.
8. A zone gets a warning for nominal, or for a variant, exactly when the finer run of its printed timetable
   reaches the limit there. It gets another exactly when that run's least cure is more than one point below
   `min_cure_percent` at the opening time, or at the zone's own time if there's none. That run changes nothing
   else: not what passes, the choice, the opening time, or when a heater goes off.
9. Trying waits changes no outcome, time or peak of a schedule that has none.
10. Adding a variant never makes a schedule pass or get shorter, and reordering the variants changes
    neither the passing list nor the plan.
11. Every variant gets the same timetable. The schedules are the nominal job's, and they start and wait at
    the job's `room_c`, even while rule 6 keeps a cold variant's setpoint lower.
12. With `switch_off`, no waiting zone keeps its heater on without need. It goes off at the first whole
    minute, from the zone's time on and before the opening time, with which the schedule still passes by
    rule 2. If there's none, it stays on.
13. `switch_off` changes no count, no chosen schedule or its time, no line of the `--all` list, and not the
    opening time.
14. The mold opens at the first whole minute when every zone has cured and none would scorch without it. A zone
    is safe at a minute if, with its heater on until then and no heat crossing its face afterwards, it stays
    under the limit until `max_minutes`, with both time steps, in nominal and in every variant. `max_minutes`
    itself is always safe.

## Other rules
- A zone has to stay under the limit until `max_minutes`, even if the mold opens sooner, and no longer.
  A peak that equals the limit fails.
- A zone that has cured keeps its last temperature until the mold opens, or until its heater is switched off.
- A heater that's off neither heats nor cools, and stays off to `max_minutes`. The peaks that `--all` lists,
  and that break ties, are with it on.
- The opening time allows no time for the blade to cool down. If it's later than the slowest zone's time, that
  zone waits as the others do, and the line that says why doesn't affect the exit code.
- No heat flows between zones.
- A schedule's time is in whole minutes. It's the later of its cure times with the two time steps, and
  never before its last ramp ends. Ramps are rounded up to whole minutes, and never go down.
- A wait counts toward a schedule's time, and toward `max_minutes`. Its setpoint is the job's `room_c`,
  within rule 6, and the heater heats or cools within its power, as in any hold.
- Of equally short schedules, the one with the lowest peak wins, and then the one with the fewest holds,
  counting a wait as one. If they're still tied, one with no wait wins, or else the shortest wait.
- A schedule that both overheats and stays soft is counted as overheating. One that fails with the full
  time step is counted by how it failed there. With variants, that's in the first row that it fails in.
- With variants, a schedule's time is the latest of all the rows', and its peak the highest. Reordering
  them can change `still pass`, how the failures are split between overheating and staying soft, and the
  order of rows and warnings.
- The mold's face follows the setpoint as closely as the heater's power allows, and the report
  doesn't say if it falls behind. The mold stores no heat, unless it's given as a layer with no resin.
- A cure is compared to about seven digits, so one that's within 0.000003 points of 100% counts as 100%.
- A layer with no resin has nothing to cure, but has to stay under the limit too. One with any resin at
  all has to cure.
- The table of layers has each one's worst values with either time step and in any row, up to the opening
  time. The peaks that `--all` lists go on to `max_minutes`.
- If a zone has no passing schedule, the other zones are still printed, but there's no opening time.
  They still get their warnings, and the exit code stays 1.
- Warnings go to standard output, after the plan, in the job's order of zones, and then of rows. If a row has
  both, the peak's comes first. A cure is compared before it's rounded, so 93.96% for a target of 95 is
  warned of as 94.0%.
- A job is refused if it has an unknown field, a number outside the ranges in src/job.stet, two zones of
  one name, or a zone with no resin.
- A variant is refused if its room isn't below `limit_c` and every heater's `max_c`, or if a number that it
  scales leaves its range. Its `room_c` is a whole number, as the job's is. Names are compared exactly, so
  `Nominal` is allowed.
- A variant's room has no say in which schedules are tried, so it can't make them too many, and a hold may
  be cooler than that room.
- A zone with no schedule to try still gets its table of variants, with 0 in every row.
- A long search is neither refused nor announced. The one exception is a zone with 2^55 schedules or
  more, which are too many to number, so its job is refused. `--plain` doesn't count them, and just runs.
