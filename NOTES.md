# Notes

## Open questions
- **What does a zone do while it waits for the others?** The spec doesn't say. Here it keeps its last
  temperature, and a schedule has to stay under the limit through any such wait.
- **Does the blade have to cool before the mold opens?** The spec gives no temperature for opening, so
  the opening time is when the slowest zone has cured, with no time for cooling.
- **Does heat flow between zones?** The spec only steps it through the thickness, so here it doesn't.

## Rules that always hold
1. Hardening never reverses, and never exceeds 100%.
2. A schedule passes only if every layer cures enough and stays under the temperature limit, both
   with the time step and with half of it.
3. The passing list is identical to the plain version's.
4. No passing schedule is shorter than the one that's printed for its zone.
5. The mold never opens on a zone that's still soft, and no zone scorches while it waits.
6. No schedule asks a heater to go hotter, or to climb faster, than it can.
