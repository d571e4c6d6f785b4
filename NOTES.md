# Notes

## Open questions
- **What does a zone do while it waits for the others?** The spec doesn't say. Here it keeps its last
  temperature, and a schedule has to stay under the limit through any such wait.
- **Does the blade have to cool before the mold opens?** The spec gives no temperature for opening, so
  the opening time is when the slowest zone has cured, with no time for cooling.
- **Does heat flow between zones?** The spec only steps it through the thickness, so here it doesn't.

## Rules that always hold
1. Hardening never reverses, and never exceeds 100%.
2. A schedule passes only if every layer cures enough and stays under the temperature limit, both
   with the time step and with half of it.
3. The passing list is identical to the plain version's.
4. No passing schedule is shorter than the one that's printed for its zone.
5. The mold never opens on a zone that's still soft, and no zone scorches while it waits.
6. No schedule asks a heater to go hotter, or to climb faster, than it can.

## Other rules
- A schedule has to stay under the limit until `max_minutes`, even if the mold opens sooner. A peak that
  equals the limit fails.
- A schedule's time is in whole minutes. It's the later of its cure times with the two time steps, and
  never before its last ramp ends. Ramps are rounded up to whole minutes, and never go down.
- Of equally short schedules, the one with the lowest peak wins, and then the one with the fewest ramps.
- A schedule that both overheats and stays soft is counted as overheating. One that fails with the full
  time step is counted by how it failed there.
- The mold's face follows the setpoint as closely as the heater's power allows. The mold stores no heat,
  unless it's given as a layer with no resin.
- A cure is compared to about seven digits, so one that's within 0.000003 points of 100% counts as 100%.
- A layer with no resin has nothing to cure, but has to stay under the limit too. One with any resin at
  all has to cure.
- The table of layers has each one's worst values with either time step, up to the opening time. The
  peaks that `--all` lists go on to `max_minutes`.
- If a zone has no passing schedule, the other zones are still printed, but there's no opening time.
- A job is refused if it has an unknown field, a number outside the ranges in src/job.stet, two zones of
  one name, or a zone with no resin.
- A job is also refused if a zone has 2^55 schedules or more, which would take centuries. `--plain`
  doesn't count them first, and just runs.
