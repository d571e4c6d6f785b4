# Blade Resin Cure Planner

Resin gives off heat as it hardens, or *cures*. So the thick root of a wind turbine blade can scorch in its
mold while the thin tip stays soft. `cureplan` is a command for the process engineer who sets the mold's heaters.

You give it the layers and the heater of each zone of the mold, and the resin's measured constants. It
simulates thousands of heating schedules, and prints the shortest one for each zone that cures every layer
without overheating any. It also gives one time for opening the mold.

Its answers come from a simulation that hasn't been compared with a real blade, and it adds no margin. Read
[what's proved, and what's tested](#whats-proved-and-whats-tested) before you rely on a plan.

## Planning a blade

From this folder, build the program and run it on the example blade, which has three zones:

    stet build -o tmp/cureplan
    tmp/cureplan examples/blade.json

```text
Zone root: 252 min (4 h 12 min)
  7,732 of 35,435 schedules pass, 22,277 overheat, 5,426 stay soft

  minute  heater
  0       ramp to 40 °C in 15 min
  15      hold 150 min
  165     ramp to 95 °C in 55 min
  220     hold 32 min

  layer    thickness  peak      cure at 252 min
  gelcoat  0.6 mm     95.21 °C  no resin
  glass    60 mm      96.06 °C  95.01%

Zone spar: 174 min (2 h 54 min)
  13,881 of 35,435 schedules pass, 17,247 overheat, 4,307 stay soft

  minute  heater
  0       ramp to 45 °C in 20 min
  20      hold 90 min
  110     ramp to 95 °C in 50 min
  160     hold 14 min
  174     cured; keep 95 °C until the mold opens

  layer    thickness  peak      cure at 252 min
  gelcoat  0.6 mm     95.04 °C  no resin
  glass    2 mm       95.04 °C  99.61%
  carbon   30 mm      95.01 °C  99.28%
  glass    2 mm       87.61 °C  99.17%

Zone tip: 148 min (2 h 28 min)
  23,004 of 32,168 schedules pass, 0 overheat, 9,164 stay soft

  minute  heater
  0       ramp to 90 °C in 44 min
  44      hold 104 min
  148     cured; keep 90 °C until the mold opens

  layer    thickness  peak      cure at 252 min
  gelcoat  0.6 mm     98.84 °C  no resin
  glass    2 mm       98.84 °C  99.84%
  balsa    6 mm       98.60 °C  98.67%
  glass    2 mm       89.82 °C  98.41%

Open the mold after 252 min (4 h 12 min).
```

The example asks for every layer to stay under 100 °C, and to be at least 95% cured. Each zone has these parts:

- **The heading** gives the time that its shortest passing schedule takes. The next line counts the schedules
  that were tried, by whether they passed, got too hot or didn't cure in time.
- **The timetable** is what to program into its heater, with the minute that each step starts. The root is held
  at 40 °C while it gives off much of its own heat, and is only then taken to 95 °C. The spar and the tip cure
  sooner, and keep their last temperatures while they wait for it.
- **The table of layers** runs from the mold upward. It has each layer's highest temperature up to the opening
  time, and the cure of its softest point then. Every schedule is simulated with the job's time step and with
  half of it, and the table has the worse of the two.

The last line says [when to open the mold](#when-the-mold-opens). If a zone has no passing schedule, the other
zones are still printed, but there's no opening time.

Add `--all` to list every passing schedule too. Add `--plain` to use the *plain* version of the search, which is
slow and simple, and is there to check the default *fast* one against. Give `-` in place of a file to read the
job from standard input.

| Exit code | Meaning |
|-|-|
| 0 | There's a plan |
| 1 | Some zone has no passing schedule |
| 2 | The job or an option is bad |
| 3 | The output was lost |
| 4 | There's a plan, with a [warning](#the-finer-run) |

## The job file

A job is a JSON file. Start from [examples/blade.json](examples/blade.json), whose constants are made up.
Temperatures and ramp rates are whole numbers.

| Field | Meaning |
|-|-|
| `room_c` | The air's temperature, and everything's at the start |
| `limit_c`, `min_cure_percent` | Every layer has to stay under the first, and reach the second |
| `resin` | Its heat of reaction, and its Kamal-Sourour constants. The cure c grows at the rate (k1 + k2 c^m)(1 − c)^n, where each k is a exp(−e / RT) |
| `materials` | The conductivity, density, specific heat and share of resin of each, with its resin in it. The share is a percentage, so one above 0 and at most 1, such as 0.28 for 28, is refused, even if no layer uses it |
| `zones[].layers` | Materials and thicknesses, from the heated mold upward |
| `zones[].heater` | Its highest temperature, fastest ramp, heating power and cooling power. Without `max_cooling_w_per_m2`, the mold takes no heat away |
| `zones[].top_loss_w_per_m2_k` | The heat that the top surface loses to the room |
| `switch_off` | `true` lets a zone that has cured [switch its heater off](#switching-heaters-off). The default is `false` |

An optional `search` object says which schedules are tried. Each one ramps up and holds, once or more,
and its last hold lasts until the zone has cured. It may begin with a wait at `room_c`, which is printed
as `wait 225 min at 25 °C`. That lets a thick root give off much of its heat before the mold adds more.

| Field | Default | Meaning |
|-|-|-|
| `max_minutes` | 720 | The longest time in the mold |
| `max_holds` | 2 | The most holds in a schedule, counting a wait as one. Each one more makes hundreds of times as many schedules |
| `temperature_step_c` | 5 | Holds are at the heater's maximum and at these steps below it, if that's under `limit_c` |
| `hold_step_minutes` | 15 | A wait, and every hold but the last, is a multiple of this |
| `ramp_speeds` | 3 | A ramp takes 1, 2, … up to this many times as long as the heater's fastest |
| `steps_per_minute` | 6 | The time step. A schedule also has to pass with twice as many |
| `max_slice_mm` | 3 | Layers are cut into slices no thicker than this |

The shortest schedule is often close to the limit, and no margin is added, so put yours in `limit_c`.

**Understating a heater's power isn't cautious,** since a plan may then only pass because the heater lags.
The spar's plan for 150 W/m² reaches 103 °C, against a limit of 100, if the heater gives 225.

## When the mold opens

A zone that has cured enough can still have resin left to heat it, and need the mold's cooling. So the mold
opens at the first whole minute, from the slowest zone's time on, at which every zone is safe without it.
A zone is safe if, with its heater on until then and no heat crossing its face afterwards, it stays under the
limit until `max_minutes`. That has to hold with both time steps, for the job as it's written (*nominal*) and
in each of its [variants](#variants).

Every zone waits for that minute, and the tables run to it. With a `min_cure_percent` of 50, the example's
root has cured after 174 minutes, but its plan ends:

```text
Open the mold after 194 min (3 h 14 min).
Opening any sooner would let a zone scorch.
```

No margin is added, and the tables don't show the peak that comes after the opening.

This adds little to the examples' times. But each minute that's too soon takes a simulation, so a cure of many
days is slow to plan. With a `max_minutes` of 100,000, a root under a blanket took 26 s with a resin 100 times
slower than the example's, and hadn't finished after 100 s with one 1,000 times slower.

**A zone has to stay under the limit until `max_minutes`, and no longer,** so that minute is always safe. A low
cure target with a short `max_minutes` can open the mold on a zone that's still heating up.

## Variants

Batches, halls and layups vary, and a plan that's close to the limit for one set of numbers can scorch
with another. A colder day is no safer, since more resin is left to react in the last ramp. List
`variants`, as [examples/variants.json](examples/variants.json) does, to get one timetable for them all:

```json
"variants": [
  { "name": "hot batch", "heat_percent": 105, "speed_percent": 110 },
  { "name": "summer", "room_c": 30 },
  { "name": "winter", "room_c": 20, "speed_percent": 92 },
  { "name": "thick", "thickness_percent": 103 }
]
```

Each is the job with just these changes, in every zone. Percentages run from 50 to 200, and only the name
is required.

| Field | Meaning |
|-|-|
| `name` | One line, unlike the others. The unchanged job is called `nominal` |
| `heat_percent` | Scales `heat_j_per_g` |
| `speed_percent` | Scales `a1_per_s` and `a2_per_s` |
| `thickness_percent` | Scales every layer, which is then sliced as usual |
| `room_c` | The air's temperature, and the blade's at the start. The timetable still starts, and waits, at the job's `room_c` |

In a variant that's colder than the job, the mold has to warm up first. Its setpoint is the lower of the
timetable's and the variant's `room_c` plus `max_ramp_c_per_hour` times the hours since the start. The
timetable is printed and timed as usual, so it doesn't show that the mold is behind.

**Only the listed variants are checked, not their mixtures or anything between them.** If a hot batch can
come in summer, list that as a variant too.

The schedules tried are the nominal job's. One passes only if it passes in nominal and in every variant.
Its time is the latest of theirs, and its peak the highest. One that fails is counted by how it fails in
the first of them that it fails. The table of layers has the worst values of them all, and another follows:

```text
  layer    thickness  peak      cure at 359 min
  gelcoat  0.6 mm     95.00 °C  no resin
  glass    60 mm      99.24 °C  95.01%

  variant    still pass  time     peak      cure at 359 min
  nominal    223         320 min  95.00 °C  96.19%
  hot batch  202         320 min  99.24 °C  97.87%
  summer     202         320 min  95.00 °C  97.48%
  winter     49          359 min  98.40 °C  95.01%
  thick      49          320 min  95.00 °C  96.52%
```

`still pass` counts the schedules that pass in this row and all above it. The other columns are the chosen
schedule's in that row alone. A zone with no passing schedule gets the first two, which show the variant
that ruled out the last one.

Four variants take up to about five times as long as none, and less if they rule out many schedules. Much
thicker ones have more slices, and take longer: four at 200% took six times as long in the example's tip.

## Switching heaters off

A zone that has cured keeps its last temperature until the mold opens. With `"switch_off": true`, it
switches its heater off, as the example's tip then does:

```text
  minute  heater
  0       ramp to 90 °C in 44 min
  44      hold 104 min
  148     cured; switch the heater off
```

No heat then crosses the mold's face, either way. The top still loses heat to the room, and the resin goes
on curing. So **a heater that's off can't cool**, and a zone with much of its resin left could scorch
itself. Such a zone keeps its temperature for as long as it has to:

```text
  45      hold 18 min
  63      cured; keep 70 °C for 3 min
  66      cured; switch the heater off
```

The heater goes off at the first minute that leaves every layer under the limit until `max_minutes`, with
both time steps, in nominal and in every variant. No margin is added here either. If no minute before the
opening time will do, the zone is printed as without the setting. So is a zone that doesn't wait, and every
zone if the mold has no opening time.

The tables' peaks and cures follow the timetable as it's printed. So does the finer run, and so the setting
can add or remove a warning. It changes no count, chosen schedule, time or line of `--all`.

It adds little to the examples' times. Each minute that's too soon takes a simulation, so a very long cure
can take longer: ruling out 9,100 minutes, with a `max_minutes` of 100,000, took 15 s.

## The finer run

In the example, much finer steps and slices move a peak by about half a degree. With a fast resin, or a
layer that's mostly resin, the defaults can put it **over 10 °C too low**. So each zone's chosen schedule
is run once more, to `max_minutes`, with eight times `steps_per_minute` and each slice cut into four. If
any point then reaches `limit_c`, the plan ends with a warning:

```text
Warning: zone pool peaks at 130.2 °C with finer steps and slices.
Raise steps_per_minute, lower max_slice_mm, and plan again.
```

The same run takes the zone's least cure at the opening time, or at the zone's own time if there's no opening.
It warns if that's more than one point below `min_cure_percent`:

```text
Warning: zone pool is only 88.9% cured with finer steps and slices.
```

The run is made in nominal and in each variant, and a variant's warning ends with `, in variant fast.`

A peak has no tolerance, so examples/twelve_zones.json gets a warning for a tenth of a degree. The plan itself
isn't changed.

**This is one finer run, with a point of tolerance for the cure.** So a plan with no warning can be up to a
point short of its target in that run, and still finer steps and slices can give a lower cure, or a peak over
the limit. The run leaves the mold on until `max_minutes`, so it doesn't check that a zone is safe without it.
Nor does it check the other schedules that `--all` lists.

## How long it takes

These times are for four cores with AVX-512, on a shared machine where they vary by a quarter. With
AVX2 they're about half as long again.

| Job | Schedules | Plan | With `--all` |
|-|-|-|-|
| [examples/blade.json](examples/blade.json) | 103,038 | 0.4 s, 5 MB | 0.8 s, 5 MB |
| [examples/twelve_zones.json](examples/twelve_zones.json) | 412,152 | 1.4 s, 5 MB | 3 s, 7 MB |
| The first, with the four [variants](#variants) above | 103,038 | 1.3 s, 5 MB | 3 s, 5 MB |
| The first, with three holds in 360 minutes | 4,173,826 | 3 s, 7 MB | 7 s, 14 MB |

With `--plain`, the first takes about two minutes. The finer run takes about 0.1 s of that job's time. It's
never cut short, so with few schedules and a long `max_minutes` it can take longer than the search.

## What's proved, and what's tested

A rule that's *proved* has been shown by the compiler to hold for every job. One that's *tested* has held
in the jobs that were tried, many of them drawn at random.

- **These rules are proved, taking the simulated numbers as right.** Hardening never reverses or passes
  100%. No ramp is set hotter or faster than its heater allows. The chosen schedule is the shortest of those
  that the search found to pass. The mold opens at the first minute when every zone has finished and is safe,
  and a heater only goes off when that's safe.
- **Every plan is checked before it's printed.** Its schedules are simulated again in the plain way. If any
  layer would be soft or scorched as the mold opens, the command stops and prints no plan.
- **The simulated temperatures and cures are only tested,** against exact solutions and a second model of the
  physics. So are reading the job and printing the plan.
- **That the fast version finds the same passing list as the plain one is only tested.** A slip there could miss
  a shorter schedule, or pick one that scorches if the mold opens late. To compare them on your own job, run it
  with and without `--plain`.
- **Nothing has been compared with a real blade, and nothing shows that the steps and slices are fine enough.**
  In a layer that's all resin, the defaults have put a peak **80 °C too low with no warning**. With 3 mm of
  pure resin, a ramp of 300 °C an hour and a limit of 160 °C, the printed peak was 95 °C. The finer run
  stayed under the limit, but the finest steps and slices gave 176 °C. So for such a layer, plan again with a
  higher `steps_per_minute` and a lower `max_slice_mm`, and see whether the answer moves.

The rest of this section gives the details, for a programmer or a reviewer.

### How the fast version works

It takes the plain version's steps, to the last bit, but far fewer of them. It numbers the schedules, and
simulates them in *batches*. The processor's vector (SIMD) instructions step many schedules side by side, each
in its own *lane*.

- Schedules that begin alike, as all those with a wait do, are simulated as one until they part
  (src/family.stet, src/vector.stet).
- A lane stops as soon as its outcome is certain (src/forecast.stet). That rests on a *ceiling* and a
  *floor* that its temperatures will stay between (src/bounds.stet), and on the heat that its resin still needs
  (src/doses.stet). A lane that they leave in doubt keeps running.
- Without `--all`, passes are only counted, and just those that could be the shortest are timed
  (src/fast_search.stet).
- A variant only simulates the schedules that have passed in nominal and the variants before it.

A zone gets no early stops where its temperatures could reach twice the room's in kelvin, which is
about 320 °C in a room at 25 °C. In a variant, that's the colder of its room and the job's.

### Proved

All of this is about the simulation, with the job's own steps and slices or the finer run's. The proofs are
about what's decided from its numbers, and none shows that it takes the steps, or follows the setpoints, that
it's given.

In both versions:
- A step never reverses hardening or takes it past 100%.
- The limits are the job's, but for rounding to 32-bit floats, and every point of a layer with resin
  has to cure. The halved step is set to twice as many steps in a minute.
- No ramp that's tried is set hotter or faster than its heater's maximum.
- A run whose room is colder than the job's, the finer run included, is limited by its heater's fastest ramp,
  and no other is. The setpoint that's worked out for it is within 0.001 °C of the lower of the timetable's and
  that ramp from its room. That each step gets the setpoint for its own moment is only tested.
- The thermostat never overshoots its setpoint, and uses as much of its power as it needs, and no more
  than it has. So a weak heater falls behind its ramp. Turning the job's watts into that power is only tested.
- A variant is simulated as the job with the changes that it names and no others, and nominal as the job
  itself. The arithmetic of a percentage is only tested.
- A zone's chosen schedule is one of the passes that the search found, and none of those is shorter.
- The opening time is the first minute by which every chosen schedule has ended, and that's either
  `max_minutes` or safe for every zone. A minute is safe if, with the heater off from then on, every point stays
  under the limit until `max_minutes`, with both time steps, in nominal and in every variant. That no heat then
  crosses the mold's face is only tested.
- A heater is only switched off with `switch_off`. It goes off at the first safe minute from its zone's time
  on, and stays on if none before the opening time is safe. Choosing it changes nothing else that the search found.
- A zone gets a peak's warning, for nominal or for a variant, exactly when a point reaches the limit by
  `max_minutes` in that finer run. It gets a cure's exactly when a point there is more than one percentage point
  below `min_cure_percent` at the opening time, or else at the zone's own. The run is set to eight times the job's
  steps, and four times each layer's slices. That the slices are equal is only tested, and so are the warnings'
  figures and order, and the exit code.

In the plain version:
- A schedule passes exactly when every simulated point cures enough and its recorded peak stays under
  the limit, both with the time step and with half of it, in nominal and in every variant. That's then
  true at every minute from the schedule's end to `max_minutes`, so a zone can wait for the others.
- A schedule that passes gets the latest time and the highest peak of nominal and the variants. One that
  fails gets the reason from the first of them that it fails in.
- Judging a schedule in more variants never makes it pass, or get shorter or cooler, and their order
  changes neither whether it passes nor its time or peak.
- Of the schedules that `search` describes, with or without a wait, the passing list has all those that pass,
  and no other.
- The setpoint that's worked out for each whole minute is within 0.001 °C of the schedule's wait, ramp or hold.

In the fast version:
- **If every batch gets the same outcomes as in the plain version,** then `--all` finds exactly the numbered
  schedules that pass, with the same times and peaks. With or without `--all`, none of them is then shorter
  than the chosen one. The condition is only tested, and so is that the numbering misses no schedule.
- A lane's peak misses no point after any step, and its least cure is its softest point's. Saving and
  restoring a lane loses nothing, and the two time steps' passes are joined as in the plain version.
- Two ramps are only grouped to share a lane if their setpoints are the same to the last bit until the
  shorter one ends.
- A lane is only forecast to stay cool if it has a ceiling under the limit: temperatures above its own
  that one more step wouldn't raise. It's only forecast to pass if it has cured already, or also has a floor:
  temperatures below its own that a step wouldn't lower. That it then cures in time is only tested.
- A lane that's between a ceiling and a floor is still there after a step, and so after any number. That
  takes three things as given, which are only tested: rounding keeps two blended temperatures in order,
  the resin gains no more than the ceiling allows for, and the setpoint stays in the range that the
  bounds were found for.

### Checked on every run

If one of these checks failed, the command would stop with exit code 101 and print no plan.
- **At the opening time, every point is cured and has stayed under the limit.** Each chosen schedule is run
  again in the plain simulation, with both time steps, in nominal and in every variant, and with its heater
  off where the timetable says so. It's proved that a zone's text is only made if it passes that run. If the
  mold has no opening time, the run ends at the zone's own.

  So a slip in the fast search can't leave a zone soft or scorched at the opening. It could still miss a
  shorter schedule, spoil the list, call a waiting zone `cured` too soon, or pick a schedule that scorches if
  the mold opens late.
- The fast search has given every schedule an outcome, so that none passes by being overlooked.

### Only tested

- That a batch gets the plain outcomes, to the last bit of each peak. This takes in the lanes' reaction
  rate, the walk that shares lanes among schedules (src/vector.stet), and the heat that a resin still
  needs (src/doses.stet). The bounds and forecasts are also held against what then happens.
- That the fast search numbers the plain version's schedules, and so that its counts, its shortest
  schedule and its passing list are identical, in the same order. They're compared on generated jobs,
  from thin panels with ramps of a minute to 150 mm roots with their own resins and up to 16 hours, at
  limits that a schedule only just meets, with and without variants, and in the built program.
- The temperatures, peaks and rates themselves, which both versions take from the same laminate. They're
  compared with exact solutions and with an independent model in 64-bit floats, and each step's balance
  of heat is held against the job's own numbers. So are the sums over many short steps, of heat and of
  cure, to show that rounding doesn't pile up.
- Reading the job, the counts of schedules and of those that still pass, how src/main.stet and
  src/plan.stet put the parts together, and the printed text, which the tests read back as waits, ramps and holds.
- How ties between equally short schedules are broken, and that trying waits changes nothing for the
  schedules that have none. So is that reordering the variants changes neither the list's order nor the plan.
- That the search itself, and the opening time, are the same with `switch_off` as without it.

## Where things are

src/main.stet reads a job (src/job.stet) and searches each zone, by src/fast_search.stet or by the plain
src/search.stet. src/plan.stet then decides the rest, and src/report.stet puts it into words.

| File in src/ | Its part in the plan |
|-|-|
| opening.stet, switch_off.stet | When the mold opens, and when a heater goes off |
| safe_minute.stet | The first minute at which a zone is safe, which both of those need |
| recheck.stet | The check before printing, which also gives the tables' figures |
| finer_run.stet | The finer run, and what it warns of |

Each module's tests are beside it. Those of the whole command are in src/main.tests and, by topic, in
src/command/. The tests share the jobs in src/samples.tests, and the models in src/slow_models.tests and
src/reference.tests. The scripts in test/ run the built program. To check everything, run
`stet prove --thorough` and then `stet test --thorough --scripts`.
