// A zone's layers as a row of points from the mold to the top surface, with a point on both faces
// of every slice. Each point holds the heat and the resin of the half slices beside it.
//
// Heat flow is implicit (backward Euler), so it's stable however thin a layer is. Its tridiagonal
// system is the same for every step and schedule, so it's factored here, once. That leaves two
// sweeps for each step. The one down blends each point with what's above it, the heater then
// decides the mold's temperature, and the one up blends each point with the one below it.
//
// Temperatures are stepped in 64-bit floats, since a thick layer can move by less than a 32-bit
// one's last place in a step. The reaction's rate and the peaks take them rounded to 32 bits.
import ./job {
  Celsius, Heater, Job, Layer, RampRate, Setup, Zone, max_steps_per_minute, most_minutes,
}
import ./reaction { Reaction }

const zero_c_in_kelvin: F32 = 273.15

pub inline fn to_kelvin(celsius: F32) -> F32 { celsius + zero_c_in_kelvin }
pub fn to_celsius(kelvin: F32) -> F32 { kelvin - zero_c_in_kelvin }

pub type Share = F64 where 0.0 <= it <= 1.0

// The strongest heater on the thinnest, lightest layer warms it by about 1e15 K in a step.
pub const max_swing_k: F64 = 1e20
pub type Swing = F64 where 0.0 <= it <= max_swing_k

pub data Point {
  has_resin: Bool,
  full_cure_rise_k: F64,  // How much its resin would heat it, if none of the heat left.
  share_from_above: Share,
  share_from_below: Share,
}

// A point with no resin has nothing left to cure.
pub fn Point.start_cure(self) -> F32 {
  claim if @has_resin { result == 0.0 }

  if @has_resin { 0.0 } else { 1.0 }
}

// The points on a layer's two faces. Neighboring layers share the one between them.
pub data Span { first: Size, last: Size }

// The finer run has the most of both.
type StepCount = Int where 1 <= it <= 8 * max_steps_per_minute
type SliceParts = Int where 1 <= it <= 4

pub data Laminate {
  points: List<Point>,
  layers: List<Span>,
  reaction: Reaction,
  steps_per_minute: StepCount,
  room_k: F32,
  coldest_k: F32,        // The room's temperature, or the first setpoint if that's lower.
  max_heating_k: Swing,  // How far the heater can raise the mold's temperature in one step.
  max_cooling_k: Swing,

  // The heater's fastest ramp, if the room is colder than the timetable's first setpoint.
  warm_up_c_per_hour: RampRate?,
} where points.size > 0, 223.0 <= coldest_k <= room_k <= 1274.0

// A point's properties for each square meter of mold, in SI units.
pub data Lump {
  capacity: F64 = 0.0,
  has_resin: Bool = false,
  resin_kg: F64 = 0.0,
  conductance_below: F64 = 0.0,
}

// Each layer has a span, which starts where the one below it ends, and they cover all the points.
spec fn are_stacked(spans: [Span], point_count: Int) -> Bool {
  (spans.last()?.last else 0) == point_count - 1 and every i, span in spans {
    span.first < span.last < point_count
      and span.first == if i == 0 { 0 } else { spans[i - 1].last }
  }
}

// This point is in a layer that has resin, or on one of its faces.
spec fn touches_resin(job: Job, zone: Zone, spans: [Span], point: Int) -> Bool {
  any i in 0..spans.size {
    spans[i].first <= point <= spans[i].last
      and zone.layers.get(i) is some(layer)
      and job.materials.get(layer.material) is some(material)
      and material.resin_mass_percent > 0.0
  }
}

// Each layer has this many slices for each one that the job asks for.
spec fn are_cut(job: Job, zone: Zone, spans: [Span], parts: Int) -> Bool {
  every i, span in spans {
    zone.layers.get(i) is some(layer) and span.last - span.first == parts * slice_count(job, layer)
  }
}

pub fn Laminate.new(
  setup: Setup,
  steps_per_minute: StepCount,
  slice_parts: SliceParts = 1,
) -> Laminate {
  claim result.steps_per_minute == steps_per_minute
  claim (F64(result.room_k) - (F64(setup.job.room_c) + 273.15)).abs() <= 0.001
  claim result.starts_at(setup.first_setpoint_c, setup.zone.heater)
  claim result.layers.size == setup.zone.layers.size
    and are_stacked(result.layers, result.points.size)
  claim are_cut(setup.job, setup.zone, result.layers, slice_parts)

  // No layer's resin is left out of what has to cure.
  claim every i, point in result.points {
    if touches_resin(setup.job, setup.zone, result.layers, i) { point.has_resin }
  }

  Setup { job, zone, first_setpoint_c } = setup
  step_seconds = 60.0 / F64(steps_per_minute)
  (lumps, layers) = slice_layers(job, zone, slice_parts)
  (points, mold_inertia) = factor(job, zone, lumps, step_seconds)

  // A variant's room needn't be at the timetable's first setpoint. If it's colder, the mold has to
  // warm up from there. If it's warmer, the heater may cool the mold below it, which the fast
  // search's early stops have to know.
  (room_k, first_k) = (to_kelvin(F32(job.room_c)), to_kelvin(F32(first_setpoint_c)))
  Laminate {
    points,
    layers,
    reaction: Reaction(job.resin, step_seconds),
    steps_per_minute,
    room_k,
    coldest_k: min(room_k, first_k),
    max_heating_k: zone.heater.max_heating_w_per_m2 * step_seconds / mold_inertia,
    max_cooling_k: zone.heater.max_cooling_w_per_m2 * step_seconds / mold_inertia,
    warm_up_c_per_hour: if room_k < first_k { zone.heater.max_ramp_c_per_hour } else { none },
  }
}

// Factors one step's flow of heat. Returns a point for each lump, and the inertia of the mold's.
fn factor(job: Job, zone: Zone, lumps: [Lump], step_seconds: F64) -> (List<Point>, F64) {
  claim result.0.size == lumps.size
    and every i, point in result.0 { point.has_resin == lumps[i].has_resin }

  // `above` is the heat that a point passes upward in a step, for each kelvin that it's hotter than
  // the blend of what's above it. With its own capacity, that makes its `inertia`.
  var points = List<Point>(), above = zone.top_loss_w_per_m2_k * step_seconds, inertia = 0.0
  for i, lump in reverse lumps {
    invariant points.size == lumps.size - i

    inertia = lump.capacity + above
    below = lump.conductance_below * step_seconds
    points.push(Point {
      has_resin: lump.has_resin,
      full_cure_rise_k: lump.resin_kg * 1000.0 * job.resin.heat_j_per_g / lump.capacity,
      share_from_above: above / inertia,
      share_from_below: below / (inertia + below),
    })

    above = inertia * below / (inertia + below)
  }

  points.reverse()
  (points, inertia)
}

// It's ready for a timetable that starts at this temperature, on this heater.
pub spec fn Laminate.starts_at(self, celsius: Celsius, heater: Heater) -> Bool {
  first_k = to_kelvin(F32(celsius))
  @coldest_k <= first_k
    and if @room_k < first_k {
      @warm_up_c_per_hour == heater.max_ramp_c_per_hour
    } else {
      @warm_up_c_per_hour is none
    }
}

// Where the timetable starts changes nothing else, so a variant's laminate is otherwise that of a
// job that's written with its numbers.
pub proof fn differs_only_in_start(
  setup: Setup,
  steps_per_minute: StepCount,
  slice_parts: SliceParts,
) {
  claim if Laminate(setup, steps_per_minute, slice_parts) returns varied
      and Laminate(Setup(setup.job, setup.zone), steps_per_minute, slice_parts) returns written {
    identical(varied, Laminate {
      ..written,
      coldest_k: varied.coldest_k,
      warm_up_c_per_hour: varied.warm_up_c_per_hour,
    })
  }
}

fn slice_count(job: Job, layer: Layer) -> Int {
  (layer.thickness_mm / job.search.max_slice_mm).ceil().to_int(1, 10_000)
    else panic("both lengths have ranges")
}

pub fn slice_layers(job: Job, zone: Zone, parts: SliceParts = 1) -> (List<Lump>, List<Span>) {
  claim result.1.size == zone.layers.size and are_stacked(result.1, result.0.size)
  claim are_cut(job, zone, result.1, parts)
  claim every i, lump in result.0 {
    if touches_resin(job, zone, result.1, i) { lump.has_resin }
  }

  var lumps: List<Lump> = [Lump {}], spans = List<Span>()
  for done, layer in zone.layers {
    invariant spans.size == done and are_stacked(spans, lumps.size)
    invariant every i, lump in lumps {
      if touches_resin(job, zone, spans, i) { lump.has_resin }
    }

    material = job.material_of(layer)
    slices = parts * slice_count(job, layer)
    slice_m = layer.thickness_mm / 1000.0 / F64(slices)
    half_kg = material.density_kg_per_m3 * slice_m / 2.0
    capacity = half_kg * material.specific_heat_j_per_kg_k
    resin_kg = half_kg * material.resin_mass_percent / 100.0
    has_resin = material.resin_mass_percent > 0.0

    first = lumps.size - 1
    spec lower_spans = spans
    spans.push(Span { first, last: first + slices })
    for below in first..first + slices {
      invariant lumps.size == below + 1
      invariant every i, lump in lumps {
        if touches_resin(job, zone, lower_spans, i)
            or (has_resin and i >= first and below > first) {
          lump.has_resin
        }
      }

      lumps[below].capacity += capacity
      lumps[below].has_resin |= has_resin
      lumps[below].resin_kg += resin_kg
      lumps.push(Lump {
        capacity,
        has_resin,
        resin_kg,
        conductance_below: material.conductivity_w_per_m_k / slice_m,
      })
    }
  }

  (lumps, spans)
}

// Returns the setpoint this long after the start, given the timetable's. A mold that has to warm up
// gets no further than its fastest ramp from the room would take it.
pub inline fn Laminate.setpoint_k(self, timetable_k: F64, minutes: F64) -> F64 {
  claim if @warm_up_c_per_hour is none { identical(result, timetable_k) }
  claim if @warm_up_c_per_hour is some(rate)
      and 0.0 <= minutes <= F64(most_minutes)
      and 0.0 < timetable_k <= 1274.0 {
    (result - min(timetable_k, F64(@room_k) + F64(rate) / 60.0 * minutes)).abs() <= 0.001
  }

  c_per_hour = @warm_up_c_per_hour else return timetable_k

  // A whole minute's setpoint has to fit in 32 bits, since the fast search's floors count on it.
  fastest_k = F64(F32(F64(@room_k) + F64(c_per_hour) / 60.0 * minutes))
  if fastest_k < timetable_k { fastest_k } else { timetable_k }
}

// Returns the mold's temperature after a step, given what it would be with the heater off. The
// heater brings it to the setpoint, or as near as its power allows.
pub inline fn Laminate.thermostat(self, unheated_k: F64, setpoint_k: F64) -> F64 {
  spec is_real = 0.0 < unheated_k <= 1e9 and 0.0 < setpoint_k <= 1e9
  spec coolest_k = unheated_k - @max_cooling_k
  spec hottest_k = unheated_k + @max_heating_k

  // It never overshoots the setpoint, or uses more power than it has, or less than it needs.
  claim if is_real {
    unheated_k <= result <= setpoint_k or setpoint_k <= result <= unheated_k
  }

  claim if is_real { coolest_k <= result <= hottest_k }
  claim if is_real and result != setpoint_k {
    result == if result < setpoint_k { hottest_k } else { coolest_k }
  }

  hottest = unheated_k + @max_heating_k
  coolest = unheated_k - @max_cooling_k
  reached = if setpoint_k < hottest { setpoint_k } else { hottest }
  if reached > coolest { reached } else { coolest }
}

// Moves from one temperature toward another. Equal ones give exactly the same back, so rounding
// can't make heat in a laminate that's at rest.
pub inline fn blend(from: F64, toward: F64, share: F64) -> F64 {
  (toward - from).mul_add(share, from)
}
