// Slow, plain answers for when the mold opens and what's warned of, to hold the command against.
// Keep them apart from the code that they check, or one slip would change both.
import ./job { Job, Layer, Setup, Variant, Zone, nominal }
import ./laminate { Laminate }
import ./plain { judge_in_all, profile_after }
import ./schedule { Schedule }
import ./search
import ./switch_off
import ./verdict { trials_of }

// Judges every zone's whole schedule again for each minute. Returns the slowest zone's time, and
// the opening time.
pub fn slowest_and_opening(given: Job) -> (Size, Size)? {
  chosen = given.zones.filter_map(zone => search.plain_search(given, zone).summary().shortest)
  if chosen.size < given.zones.size { return none }

  slowest = try chosen.map(one => one.pass.minutes).max()
  for minute in slowest..given.search.max_minutes {
    var is_safe = true
    for i, zone in given.zones {
      opened = chosen[i].schedule.switched_off(minute)
      is_safe &= judge_in_all(trials_of(given, zone), opened).0 is :passes(_)
    }

    if is_safe { return (slowest, minute) }
  }

  (slowest, given.search.max_minutes)
}

// The laminate of a finer run. Each quarter of a slice is a layer of its own here, so that this
// doesn't rely on how the program cuts them.
pub fn slow_finer_laminate(given: Job, zone: Zone, variant: Variant) -> Laminate {
  varied = Setup(given, zone, variant)
  var layers = List<Layer>()
  for layer in varied.zone.layers {
    var slices = 1
    while layer.thickness_mm / F64(slices) > given.search.max_slice_mm { slices += 1 }
    layers.grow_by(4 * slices, Layer {
      ..layer,
      thickness_mm: layer.thickness_mm / F64(4 * slices),
    })
  }

  var finer =
    Laminate(Setup(varied.job, Zone { ..zone, layers }), 8 * given.search.steps_per_minute)
  if varied.job.room_c < given.room_c { finer.warm_up_c_per_hour = zone.heater.max_ramp_c_per_hour }
  finer
}

pub fn peak_c_of(laminate: Laminate, schedule: Schedule, minutes: Size) -> F32 {
  points = profile_after(laminate, schedule, minutes).points
  (points.map(point => point.peak_k).max() else panic("a laminate has points")) - 273.15
}

fn cure_percent_of(laminate: Laminate, schedule: Schedule, minutes: Size) -> F64 {
  points = profile_after(laminate, schedule, minutes).points
  100.0 * F64(points.map(point => point.cure).min() else panic("a laminate has points"))
}

// A zone's lines of warning, from a whole finer run for each figure.
pub fn expected_warnings(given: Job, zone: Zone, opening_minute: Size?) -> List<Text> {
  summary = search.plain_search(given, zone).summary()
  chosen = switch_off.plan(given, zone, summary, opening_minute).shortest else return []
  var expected = List<Text>()
  for variant in given.nominal_and_variants() {
    finer = slow_finer_laminate(given, zone, variant)
    ending = "with finer steps and slices"
      + if variant == nominal { "." } else { ", in variant {variant.name}." }
    peak_c = peak_c_of(finer, chosen.schedule, given.search.max_minutes)
    if peak_c >= F32(given.limit_c) {
      expected.push("Warning: zone {zone.name} peaks at {peak_c.to_fixed(1)} °C {ending}")
    }

    percent = cure_percent_of(finer, chosen.schedule, opening_minute else chosen.pass.minutes)
    if given.min_cure_percent - percent > 1.0 {
      expected.push("Warning: zone {zone.name} is only {percent.to_fixed(1)}% cured {ending}")
    }
  }

  expected
}
