# Notes

## Rules that always hold
1. Hardening never reverses, and never exceeds 100%.
2. A schedule passes only if every layer cures enough and stays under the temperature limit, both
   with the time step and with half of it, in nominal and in every variant.
3. The passing list, waits and all, is identical to the plain version's.
4. No passing schedule is shorter than the one that's printed for its zone.
5. The mold never opens on a zone that's still soft, and no zone scorches while it waits, with its heater on
   or off. A zone is *safe* at a minute if, with its heater on until then and no heat crossing its face
   afterwards, it stays under the limit until `max_minutes`, with both time steps, in nominal and in every
   variant. `max_minutes` itself is always safe.
   - The mold opens at the first whole minute when every zone has cured and is safe.
   - With `switch_off`, a heater goes off at its zone's first safe minute, from the zone's time on and before
     the opening time. If there's none, it stays on.
6. No plan relies on a setpoint that goes hotter, or climbs faster, than its heater can, in any variant. Every
   variant gets the same timetable, from the nominal job's schedules, which start and wait at the job's
   `room_c`. So at each step of every run in a variant that's colder than the job, the setpoint is the lower of
   the timetable's and the heater's fastest ramp from that variant's room.
7. However short the time step is, rounding loses none of a slow cure or a slow change in temperature.
8. A zone gets a warning for nominal, or for a variant, exactly when the finer run of its printed timetable
   reaches the limit there. It gets another exactly when that run's least cure is more than one point below
   `min_cure_percent` at the opening time, or at the zone's own time if there's none. That run changes nothing
   else: not what passes, the choice, the opening time, or when a heater goes off.
9. Adding a variant never makes a schedule pass or get shorter, and reordering the variants changes
   neither the passing list nor the plan.

## Other rules
The model:
- No heat flows between zones, and the mold stores no heat, unless it's given as a layer with no resin.
- The report doesn't say if a heater falls behind its setpoint for lack of power.
- A layer with no resin has to stay under the limit too. A peak that equals the limit fails.
- A cure is compared to about seven digits, so one that's within 0.000003 points of 100% counts as 100%.
- The opening time allows no time for the blade to cool down.

The search:
- A schedule's time is in whole minutes. It's the later of its cure times with the two time steps, and
  never before its last ramp ends. Ramps are rounded up to whole minutes, and never go down.
- A wait counts toward a schedule's time, and toward `max_minutes`. The heater heats or cools in it, as in any hold.
- Of equally short schedules, the one with the lowest peak wins, and then the one with the fewest holds,
  counting a wait as one. If they're still tied, one with no wait wins, or else the shortest wait.
- The peaks that break ties, and that `--all` lists, go on to `max_minutes` with the heater on.
- A schedule that both overheats and stays soft is counted as overheating. One that fails with the full
  time step is counted by how it failed there.
- A variant's room has no say in which schedules are tried, so a hold may be cooler than that room.
- A long search is neither refused nor announced. The one exception is a zone with 2^55 schedules or
  more, which are too many to number, so its job is refused. `--plain` doesn't count them, and just runs.

The report:
- If a zone has no passing schedule, the other zones still get their warnings, and the exit code stays 1.
- A zone with no schedule to try still gets its table of variants, with 0 in every row.
- The line that says why the mold opens late doesn't affect the exit code.
- Warnings go to standard output, in the job's order of zones, and then of variants. If a variant has both,
  the peak's comes first. A cure is compared before it's rounded, so 93.96% for a target of 95 is warned of
  as 94.0%.
- Reordering the variants can change `still pass`, how the failures are split between overheating and staying
  soft, and the order of rows and warnings.

The job file:
- A job is refused if it has an unknown field, a number outside the ranges in src/job.stet, two zones of
  one name, or a zone with no resin.
- A variant is refused if its room isn't below `limit_c` and every heater's `max_c`, or if a number that it
  scales leaves its range. Names are compared exactly, so `Nominal` is allowed.
