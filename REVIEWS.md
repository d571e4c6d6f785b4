# Reviews

Gaps 2, 3, 8 and 11 below have since been closed, and README.md now warns of 9. The owner has chosen to keep
the others as built.

## 2027-01-07, of e6fe900

**No bug found.** The gaps below are all named in README.md or NOTES.md, but could hurt a user.

### What I tried
- About 1,400 random jobs, from realistic ones to the ends of the ranges, with variants and `switch_off`.
  `--all` equalled `--all --plain` in all 1,370 that both finished, and gave the same plan as no option.
  Nothing panicked, here or in 2,600 more jobs with the default search.
- A model of my own, in C with 64-bit floats. It agreed with the worst peak and cure of 916 plans to 0.05,
  and with their switch-off minutes. In 461 of them it also agreed on the warnings. In 553 small zones,
  listing and judging the schedules as README.md describes them gave the same passing count and shortest time.
- In 363 jobs, toggling `switch_off` and reversing the variants or the zones changed nothing that it shouldn't.
- Files that were empty, cut short, doubled, in UTF-16 or with a BOM; repeated keys, wrong types and odd names;
  the program's own output as a job; and a full disk.
- 2,000 zones, 1,000 variants, 240 plies, 10,000 slices and 100,000 minutes, which each took under 10 s.

### For the owner to decide
Each job is examples/blade.json with just its root zone and the default search, unless it says otherwise.
"Resin" is a material with conductivity 0.2, density 1150, specific heat 1500 and 100% resin. "Finest" is the
same schedule's line of `--all` with `steps_per_minute` 60 and `max_slice_mm` 0.1.

1. **A plan with no warning can scorch, and its printed peak can be 80 °C too low.** Take one 3 mm layer of
   resin, `max_ramp_c_per_hour` 300, `limit_c` 160 and `min_cure_percent` 90. It prints `ramp to 95 °C in
   14 min` with a peak of 95.28 °C, and exits with 0. The finest peak is 176.10 °C (with `limit_c` raised, to
   list it). The finer run sees 154.7 °C, and says nothing since that's under the limit. Should it also warn
   when it's far from the printed peak?
2. **The mold can open on a soft zone, since the finer run doesn't check the cure.** Take one 12 mm layer of
   resin, `top_loss_w_per_m2_k` 0 and `limit_c` 150. It prints a cure of 95.93% at 141 min, and exits with 0.
   The finest run needs 145 min to reach 95%. At 141 min my model has 88%, and 89% with the finer run's own
   steps and slices. Should a soft finer run be warned of too? This was rare: 9 of about 2,200 jobs with fast
   or resin-rich layers fell short by over 0.3 points, and none of 461 more ordinary zones did.
3. **The mold can open on a zone that still needs its cooling, even with the default `max_minutes`.** With
   `min_cure_percent` 50, it opens at 174 min with a peak of 89.74 °C, and exits with 0. The plan only stays
   under 100 °C because the simulated mold goes on cooling until minute 720. With no heat crossing the face
   from the opening on, my model passes 100 °C at minute 189, and peaks at 112 °C. README.md only warns of
   this for a short `max_minutes`. At a target of 80% it didn't happen. Should the plan say when the cooling
   may stop?
4. **Two listed variants can scorch together.** The plan for examples/variants.json peaks at 106.5 °C in my
   model for a hot batch in summer, against a limit of 100 °C. Listing that mixture gives a plan of 404 min
   in place of 361. README.md says so in bold, but the output doesn't.
5. **`switch_off` can pick a minute that its own finer run warns of.** Put a zone before the root that's like
   it, but with one 6 mm layer of glass, `top_loss_w_per_m2_k` 5 and `max_ramp_c_per_hour` 300. With
   `limit_c` 120 and `min_cure_percent` 50, it switches off at minute 23, and is warned of at 121.0 °C. Without
   the setting, that zone has no warning. Following the advice moves it to minute 24, and clears the warning.
6. **On NOTES.md's second question, being safe only until the opening would be risky.** As in 5, but with
   9 mm of resin, no top loss and the root's heater, the heater stays on until the opening at 140 min. Off at
   125 min would be 113.5 °C at the opening in my model, but 140 °C later. A short `max_minutes` does just
   that: with 140, it prints minute 125 and exits with 0.
7. **A long search gives no sign.** The whole example takes 17 s with `max_holds` 3. With 4 it had printed
   nothing when I stopped it after two minutes.

## 2027-01-07, second review, of 088645b

**No bug found.** I looked where the first review didn't, and add four gaps to its seven.

### What I tried
- The search that only counts, which needs over 1,024 schedules. In about 16,000 random zones, 13,000 of them
  that large, it gave the same counts, plan and exit code as `--all`. In 3,400 large ones, `--all` also equalled
  `--all --plain`. They aimed at the early stops: cure targets of 2% to 100%, orders and activation energies of 0,
  limits 19 to 21 °C above the heater's maximum, rooms of -50 to 120 °C, and up to six holds. Nothing panicked.
- A build without AVX-512, on one core. Its `--all` was the same, byte for byte, in the examples and 1,000 jobs.
- Twenty changes to the example that might slow it, such as steps of 1 °C and 5 minutes, a week in the mold, no
  cooling, a 380 °C heater, an aluminum mold and 100 plies. The slowest took 14 s, for 8 million schedules.
- A model of my own, with its points in the middle of the slices. None of the 200 shortest lines of `--all`
  scorches in it, in any of the example's zones. Following the warning's advice clears twelve_zones.json's.
- A job through a link, a slow pipe or a name that isn't UTF-8; a link loop, a folder, and closed input and output;
  CRLF, misspelled fields, and names with wide characters, joiners or 300 letters.

### For the owner to decide
Each job is examples/blade.json with just the zone that's named. All of them exit with 0, with no warning.

8. **A cold variant's mold warms far faster than `max_ramp_c_per_hour`, and the plan relies on it.** Give the
   spar the variant `{"name": "winter", "room_c": 10}`. It prints a plan of 192 min, with a winter peak of
   97.08 °C. The setpoint starts at the job's 25 °C, so the simulated mold climbs 16 °C in the first minute, on a
   heater whose fastest ramp is 1 °C a minute. Held to that ramp, my model peaks at **107.7 °C**, against a limit
   of 100. With `limit_c` 130 and a winter of 5 °C, it peaks at 138 °C and opens **83% cured**, for a target of 95.
   The ticket for variants asked for this start, so I don't call it a bug. But it sits badly with NOTES.md's
   rule 6, and README.md doesn't say that the jump ignores the ramp limit. Can a real mold make that jump?
9. **A cautious figure for the heater's power isn't safe.** Give the spar `max_heating_w_per_m2` 150. Its plan
   drops from 174 min to 166, with a peak of 99.62 °C, and only passes because the heater lags. The mold is at
   43 °C when the timetable says 50, which the report doesn't show. If the heater really gives 225 W/m², my model
   peaks at 103 °C. No variant can change the power. Should the report say when a heater falls behind?
10. **A thickness between two that pass can fail.** Give the root a variant with `thickness_percent` 50. The plan
    of 307 min cures both, but only reaches 94.0% at 80% of the thickness in my model. The spar, with that variant
    and `limit_c` 96, peaks at 97.9 °C at 70%. README.md says in bold that these aren't checked. The misses were
    small, 2 °C and 1.2 points at most, and I found none between two rooms or two speeds.
11. **A resin share written as a fraction is accepted.** Give the root's glass `resin_mass_percent` 0.28 for 28.
    It prints `ramp to 95 °C in 70 min` with a peak of 94.23 °C, which takes the real glass to 156 °C in my model.
    The same slip in `min_cure_percent` is refused. Should a share above 0 and under 1 be refused too?
