// What the process engineer supplies, as it's written in the job file.
//
// The ranges are far wider than any real blade needs. They catch a value in the wrong unit, and
// keep the simulation's floats finite.
import json { Json }

pub const most_minutes = 100_000

pub type Celsius = Int where -50 <= it <= 1000
pub type Minutes = Int where 1 <= it <= most_minutes
pub type RampRate = Int where 1 <= it <= 100_000
type Count = Int where 1 <= it <= 1000
type Millimeters = F64 where 0.001 <= it <= 1000.0, "must be 0.001 to 1000"
type Energy = F64 where 0.0 <= it <= 1000.0, "must be 0 to 1000"
type Order = F64 where 0.0 <= it <= 10.0, "must be 0 to 10"
type Flow = F64 where 0.0 <= it <= 1e9, "must be 0 to 1e9"
type Bulk = F64 where 10.0 <= it <= 100_000.0, "must be 10 to 100000"

type Name = Text
  where not it.is_blank() and not it.chars.any(c => c.is_unsafe_to_print()),
    "must be one line of text"

type ReactionHeat = F64 where 0.0 <= it <= 10_000.0, "must be 0 to 10000"
type StartFactor = F64 where 0.0 < it <= 1e100, "must be above 0, and at most 1e100"
type Factor = F64 where 0.0 <= it <= 1e100, "must be 0 to 1e100"

// The constants of the Kamal-Sourour model, in which the cure c grows at the rate
// (k1 + k2 c^m) (1 - c)^n, and each k is a exp(-e / RT).
pub data Resin is Json {
  heat_j_per_g: ReactionHeat,
  a1_per_s: StartFactor,  // Without this term, a cure of 0 would never start to grow.
  e1_kj_per_mol: Energy,
  a2_per_s: Factor,
  e2_kj_per_mol: Energy,
  m: Order,
  n: Order,
}

type Conductivity = F64 where 0.001 <= it <= 10_000.0, "must be 0.001 to 10000"
type Percent = F64 where 0.0 <= it <= 100.0, "must be 0 to 100"

// A material as it lies in the mold, with its resin in it.
pub data Material is Json {
  conductivity_w_per_m_k: Conductivity,
  density_kg_per_m3: Bulk,
  specific_heat_j_per_kg_k: Bulk,
  resin_mass_percent: Percent,
}

pub data Layer is Json { material: Name, thickness_mm: Millimeters }

pub data Heater is Json {
  max_c: Celsius,
  max_ramp_c_per_hour: RampRate,
  max_heating_w_per_m2: Flow,
  max_cooling_w_per_m2: Flow = 0.0,
}

type Layers = List<Layer> where not it.is_empty(), "must have a layer"

pub data Zone is Json {
  name: Name,
  layers: Layers,  // The first one lies on the heated mold.
  heater: Heater,
  top_loss_w_per_m2_k: Flow,
}

// The halved step is then at least half a second.
pub const max_steps_per_minute = 60
type StepsPerMinute = Int where 1 <= it <= max_steps_per_minute

type SliceThickness = F64 where 0.1 <= it <= 1000.0, "must be 0.1 to 1000"

// Which schedules are tried, and how finely they're simulated.
pub data Search is Json {
  max_minutes: Minutes = 720,
  max_holds: Count = 2,
  temperature_step_c: Count = 5,
  hold_step_minutes: Minutes = 15,
  ramp_speeds: Count = 3,
  steps_per_minute: StepsPerMinute = 6,
  max_slice_mm: SliceThickness = 3.0,
}

type CurePercent = F64 where 1.0 < it <= 100.0, "must be a percentage above 1, and at most 100"
type Zones = List<Zone> where not it.is_empty(), "must have a zone"

pub data Job is Json {
  room_c: Celsius,
  limit_c: Celsius,
  min_cure_percent: CurePercent,
  resin: Resin,
  materials: Map<Text, Material>,
  zones: Zones,
  search: Search = Search {},
}

pub data InvalidJob { message: Text }

pub fn parse(source: [u8]) -> Job {
  job = json.decode_strict<Job>(source) catch e { fail InvalidJob { message: "{e}" } }
  if job.limit_c <= job.room_c { fail InvalidJob { message: "limit_c must be above room_c" } }

  var names = Set<Text>()
  for zone in job.zones {
    if names.has(zone.name) { fail invalid_zone(zone, "another zone has this name") }
    names.add(zone.name)
    job.check_zone(zone)
  }

  job
}

fn Job.check_zone(self, zone: Zone) {
  if zone.heater.max_c <= @room_c { fail invalid_zone(zone, "heater.max_c must be above room_c") }

  for layer in zone.layers {
    if not @materials.has(layer.material) {
      fail invalid_zone(zone, "there's no material named \"{layer.material}\"")
    }
  }

  if not zone.layers.any(layer => @material_of(layer).resin_mass_percent > 0.0) {
    fail invalid_zone(zone, "no layer has any resin")
  }
}

fn invalid_zone(zone: Zone, problem: Str) -> InvalidJob {
  InvalidJob { message: "zone \"{zone.name}\": {problem}" }
}

pub fn Job.material_of(self, layer: Layer) -> Material {
  @materials.get(layer.material) else panic("parse checks that every layer's material exists")
}
