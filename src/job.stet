// What the process engineer supplies, as it's written in the job file.
//
// The ranges are far wider than any real blade needs. They catch a value in the wrong unit, and
// keep the simulation's floats finite.
import json { Json }

pub const most_minutes = 100_000

pub type Celsius = Int where -50 <= it <= 1000
pub type Minutes = Int where 1 <= it <= most_minutes
pub type RampRate = Int where 1 <= it <= 100_000
type Count = Int where 1 <= it <= 1000
type Millimeters = F64 where 0.001 <= it <= 1000.0, "must be 0.001 to 1000"
type Energy = F64 where 0.0 <= it <= 1000.0, "must be 0 to 1000"
type Order = F64 where 0.0 <= it <= 10.0, "must be 0 to 10"
type Flow = F64 where 0.0 <= it <= 1e9, "must be 0 to 1e9"
type Bulk = F64 where 10.0 <= it <= 100_000.0, "must be 10 to 100000"

type Name = Text
  where not it.is_blank() and not it.chars.any(c => c.is_unsafe_to_print()),
    "must be one line of text"

type ReactionHeat = F64 where 0.0 <= it <= 10_000.0, "must be 0 to 10000"
type StartFactor = F64 where 0.0 < it <= 1e100, "must be above 0, and at most 1e100"
type Factor = F64 where 0.0 <= it <= 1e100, "must be 0 to 1e100"

// The constants of the Kamal-Sourour model, in which the cure c grows at the rate
// (k1 + k2 c^m) (1 - c)^n, and each k is a exp(-e / RT).
pub data Resin is Json {
  heat_j_per_g: ReactionHeat,
  a1_per_s: StartFactor,  // Without this term, a cure of 0 would never start to grow.
  e1_kj_per_mol: Energy,
  a2_per_s: Factor,
  e2_kj_per_mol: Energy,
  m: Order,
  n: Order,
}

type Conductivity = F64 where 0.001 <= it <= 10_000.0, "must be 0.001 to 10000"

// A share of 1 or less is far likelier to be a fraction than a percentage.
type ResinPercent = F64
  where it == 0.0 or 1.0 < it <= 100.0, "must be 0, or a percentage above 1 and at most 100"

// A material as it lies in the mold, with its resin in it.
pub data Material is Json {
  conductivity_w_per_m_k: Conductivity,
  density_kg_per_m3: Bulk,
  specific_heat_j_per_kg_k: Bulk,
  resin_mass_percent: ResinPercent,
}

pub data Layer is Json { material: Name, thickness_mm: Millimeters }

pub data Heater is Json {
  max_c: Celsius,
  max_ramp_c_per_hour: RampRate,
  max_heating_w_per_m2: Flow,
  max_cooling_w_per_m2: Flow = 0.0,
}

type Layers = List<Layer> where not it.is_empty(), "must have a layer"

pub data Zone is Json {
  name: Name,
  layers: Layers,  // The first one lies on the heated mold.
  heater: Heater,
  top_loss_w_per_m2_k: Flow,
}

// The halved step is then at least half a second.
pub const max_steps_per_minute = 60
type StepsPerMinute = Int where 1 <= it <= max_steps_per_minute

type SliceThickness = F64 where 0.1 <= it <= 1000.0, "must be 0.1 to 1000"

// Which schedules are tried, and how finely they're simulated.
pub data Search is Json {
  max_minutes: Minutes = 720,
  max_holds: Count = 2,
  temperature_step_c: Count = 5,
  hold_step_minutes: Minutes = 15,
  ramp_speeds: Count = 3,
  steps_per_minute: StepsPerMinute = 6,
  max_slice_mm: SliceThickness = 3.0,
}

type Scale = F64 where 50.0 <= it <= 200.0, "must be 50 to 200"

// A batch, a hall or a layup that differs from the job's, and that the plan has to suit as well.
pub data Variant {
  name: Name,
  heat_percent: Scale = 100.0,
  speed_percent: Scale = 100.0,
  thickness_percent: Scale = 100.0,
  room_c: Celsius? = none,
}

Variant is Json { null_is_none = false }

pub const nominal = Variant { name: "nominal" }

type CurePercent = F64 where 1.0 < it <= 100.0, "must be a percentage above 1, and at most 100"
type Zones = List<Zone> where not it.is_empty(), "must have a zone"

pub data Job is Json {
  room_c: Celsius,
  limit_c: Celsius,
  min_cure_percent: CurePercent,
  resin: Resin,
  materials: Map<Text, Material>,
  zones: Zones,
  search: Search = Search {},
  variants: List<Variant> = [],
  switch_off: Bool = false,  // A zone that has cured may switch its heater off while it waits.
}

// What a schedule has to pass in, in the order of the report's rows.
pub fn Job.nominal_and_variants(self) -> List<Variant> {
  claim result.size == 1 + @variants.size and identical(result[0], nominal)
  claim every i, variant in @variants { identical(result[i + 1], variant) }

  [nominal] + @variants
}

pub data InvalidJob { message: Text }

pub fn parse(source: [u8]) -> Job {
  job = json.decode_strict<Job>(source) catch e { fail InvalidJob { message: "{e}" } }
  job.check()

  var names = Set<Text>.of([nominal.name])
  for i, variant in job.variants {
    if names.has(variant.name) {
      fail InvalidJob { message: "\"variants[{i}].name\": \"{variant.name}\" is already taken" }
    }

    names.add(variant.name)
    job.check_variant(variant) catch e {
      fail InvalidJob { message: "variant \"{variant.name}\": {e.message}" }
    }
  }

  job
}

fn Job.check(self) {
  if @limit_c <= @room_c { fail InvalidJob { message: "limit_c must be above room_c" } }

  var names = Set<Text>()
  for zone in @zones {
    if names.has(zone.name) { fail invalid_zone(zone, "another zone has this name") }
    names.add(zone.name)
    @check_zone(zone)
  }
}

fn Job.check_variant(self, variant: Variant) {
  Job { ..variant.change_job(self), zones: @zones.map(zone => variant.change_zone(zone)) }.check()
}

fn Job.check_zone(self, zone: Zone) {
  if zone.heater.max_c <= @room_c { fail invalid_zone(zone, "heater.max_c must be above room_c") }

  for layer in zone.layers {
    if not @materials.has(layer.material) {
      fail invalid_zone(zone, "there's no material named \"{layer.material}\"")
    }
  }

  if not zone.layers.any(layer => @material_of(layer).resin_mass_percent > 0.0) {
    fail invalid_zone(zone, "no layer has any resin")
  }
}

fn invalid_zone(zone: Zone, problem: Str) -> InvalidJob {
  InvalidJob { message: "zone \"{zone.name}\": {problem}" }
}

pub fn Job.material_of(self, layer: Layer) -> Material {
  @materials.get(layer.material) else panic("parse checks that every layer's material exists")
}

// This is true of every zone of a job that `parse` accepts, so a real run decides nothing by it.
// It's only a `require`, which keeps other jobs out of the generated calls that test the fast
// search.
pub fn Job.can_simulate(self, zone: Zone) -> Bool {
  for variant in @variants {
    _ = (variant.change_job(self), variant.change_zone(zone)) catch _ { return false }
  }

  zone.layers.all(layer => @materials.has(layer.material))
}

// A zone as it's simulated, in nominal or in one variant. The job and the zone have the variant's
// numbers, so they aren't for choosing schedules.
pub type Setup {
  pub readonly job: Job,
  pub readonly zone: Zone,

  // Every variant gets the same timetable, which starts at the room of the job as it's written.
  pub readonly first_setpoint_c: Celsius,
}

pub fn Setup.new(job: Job, zone: Zone, variant: Variant = nominal) -> Setup {
  claim result.first_setpoint_c == job.room_c
  claim if identical(variant, nominal) { identical((result.job, result.zone), (job, zone)) }

  // A variant changes just what it names.
  claim identical(result.job, Job {
    ..job,
    room_c: variant.room_c else job.room_c,
    resin: Resin {
      ..job.resin,
      heat_j_per_g: scaled(job.resin.heat_j_per_g, variant.heat_percent),
      a1_per_s: scaled(job.resin.a1_per_s, variant.speed_percent),
      a2_per_s: scaled(job.resin.a2_per_s, variant.speed_percent),
    },
  })

  claim identical(result.zone, Zone { ..zone, layers: result.zone.layers })
  claim result.zone.layers.size == zone.layers.size and every i, layer in zone.layers {
    result.zone.layers[i].material == layer.material
      and identical(
        result.zone.layers[i].thickness_mm,
        scaled(layer.thickness_mm, variant.thickness_percent),
      )
  }

  (varied_job, varied_zone) = (variant.change_job(job), variant.change_zone(zone)) catch _ {
    panic("parse checks every variant's numbers")
  }

  Setup { job: varied_job, zone: varied_zone, first_setpoint_c: job.room_c }
}

// This leaves the zones as they are.
fn Variant.change_job(self, job: Job) -> Job {
  heat_j_per_g = ReactionHeat.of(scaled(job.resin.heat_j_per_g, @heat_percent))
    else fail InvalidJob { message: "heat_percent takes heat_j_per_g out of its range" }
  a1_per_s = StartFactor.of(scaled(job.resin.a1_per_s, @speed_percent))
    else fail InvalidJob { message: "speed_percent takes a1_per_s out of its range" }
  a2_per_s = Factor.of(scaled(job.resin.a2_per_s, @speed_percent))
    else fail InvalidJob { message: "speed_percent takes a2_per_s out of its range" }
  Job {
    ..job,
    room_c: @room_c else job.room_c,
    resin: Resin { ..job.resin, heat_j_per_g, a1_per_s, a2_per_s },
  }
}

fn Variant.change_zone(self, zone: Zone) -> Zone {
  layers = zone.layers.map(layer => {
    thickness_mm = Millimeters.of(scaled(layer.thickness_mm, @thickness_percent))
      else fail invalid_zone(zone, "thickness_percent takes a thickness_mm out of its range")
    Layer { ..layer, thickness_mm }
  })

  Zone { ..zone, layers }
}

// Multiplying first keeps a round result exact, where a last bit too much would add a slice.
fn scaled(number: F64, percent: Scale) -> F64 {
  if percent == 100.0 { number } else { number * percent / 100.0 }
}
