# Blade Resin Cure Planner

`cureplan` searches mold heating schedules for the shortest one that hardens each zone of a wind
turbine blade without the resin overheating itself, and gives one time for opening the mold.

    stet build -o tmp/cureplan
    tmp/cureplan examples/blade.json

```text
Zone root: 252 min (4 h 12 min)
  7,377 of 33,639 schedules pass, 22,015 overheat, 4,247 stay soft

  minute  heater
  0       ramp to 40 °C in 15 min
  15      hold 150 min
  165     ramp to 95 °C in 55 min
  220     hold 32 min

  layer    thickness  peak      cure at 252 min
  gelcoat  0.6 mm     95.21 °C  no resin
  glass    60 mm      96.06 °C  95.01%
…
Open the mold after 252 min (4 h 12 min).
```

`--all` also lists every passing schedule, and `--plain` uses the slow, plain simulation in place of
the SIMD one. The exit code is 0 for a plan, 1 if some zone has no passing schedule, 2 for a bad job
or option, and 3 if the output was lost.

These times are for four cores with AVX-512, on a shared machine where they vary by a quarter. With
AVX2 they're about half as long again.

| Job | Schedules | Plan | With `--all` |
|-|-|-|-|
| [examples/blade.json](examples/blade.json) | 97,711 | 0.15 s, 4 MB | 0.45 s, 4 MB |
| [examples/twelve_zones.json](examples/twelve_zones.json) | 390,844 | 0.6 s, 5 MB | 1.4 s, 6 MB |
| The first, with three holds in 360 minutes | 3,815,067 | 1.7 s, 6 MB | 3.7 s, 13 MB |

With `--plain`, the first takes about two minutes.

## The job file

Start from [examples/blade.json](examples/blade.json), whose constants are made up. Temperatures and
ramp rates are whole numbers.

| Field | Meaning |
|-|-|
| `room_c` | The air's temperature, and everything's at the start |
| `limit_c`, `min_cure_percent` | Every layer has to stay under the first, and reach the second |
| `resin` | Its heat of reaction, and its Kamal-Sourour constants. The cure c grows at the rate (k1 + k2 c^m)(1 − c)^n, where each k is a exp(−e / RT) |
| `materials` | The conductivity, density, specific heat and share of resin of each, with its resin in it |
| `zones[].layers` | Materials and thicknesses, from the heated mold upward |
| `zones[].heater` | Its highest temperature, fastest ramp, heating power and cooling power. Without `max_cooling_w_per_m2`, the mold takes no heat away |
| `zones[].top_loss_w_per_m2_k` | The heat that the top surface loses to the room |

An optional `search` object says which schedules are tried. Each one ramps up and holds, once or more,
and its last hold lasts until the zone has cured.

| Field | Default | Meaning |
|-|-|-|
| `max_minutes` | 720 | The longest time in the mold |
| `max_holds` | 2 | The most holds in a schedule. Each one more makes hundreds of times as many schedules |
| `temperature_step_c` | 5 | Holds are at the heater's maximum and at these steps below it, if that's under `limit_c` |
| `hold_step_minutes` | 15 | Every hold but the last is a multiple of this |
| `ramp_speeds` | 3 | A ramp takes 1, 2, … up to this many times as long as the heater's fastest |
| `steps_per_minute` | 6 | The time step. A schedule also has to pass with twice as many |
| `max_slice_mm` | 3 | Layers are cut into slices no thicker than this |

The shortest schedule is often close to the limit, and no margin is added, so put yours in `limit_c`.
In the example, much finer steps and slices move a peak by about half a degree.

## How the search is fast

It takes the plain version's steps, to the last bit, but far fewer of them.

- Schedules that begin alike are simulated as one until they part (src/family.stet, src/vector.stet).
- A lane stops as soon as its outcome is certain (src/forecast.stet). That rests on a ceiling and a
  floor for its temperatures (src/bounds.stet), and on the heat that its resin still needs
  (src/doses.stet). A lane that they leave in doubt keeps running.
- Without `--all`, passes are only counted, and just those that could be the shortest are timed
  (src/fast_search.stet).

A zone gets no early stops where its temperatures could reach twice the room's in kelvin, which is
about 320 °C in a room at 25 °C.

## What's proved, and what's tested

Proved:
- A simulation's steps never reverse hardening or take it past 100%, in the plain version or in any
  SIMD lane.
- In the plain version, a schedule passes exactly when every simulated point cures enough and its
  recorded peak stays under the limit, both with the time step and with half of it. That's then true
  at every minute from the schedule's end to `max_minutes`, so a zone can wait for the others.
- In the plain version, the schedule chosen for a zone is in its passing list, and none in that list is
  shorter.
- The opening time is when the last of the chosen schedules ends.
- No ramp in a zone's chosen schedule, or in any that the plain version tries, goes hotter or climbs
  faster than its heater can.

Only tested:
- The SIMD version's counts, shortest schedule and passing list are identical to the plain one's, to
  the last bit of each peak. That's compared on generated jobs, and in the built program.
- The bounds that stop a lane early. They're also compared with what then happens, minute by minute.
- The temperatures, peaks and rates themselves. They're compared with exact solutions, and with an
  independent model in 64-bit floats, but not with a real blade.
- That the search tries every schedule described above and lists all that pass, how ramps become
  setpoints, reading the job, and the printed report.
