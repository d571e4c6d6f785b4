const blade_bytes: [u8] = embed "../examples/blade.json"

// Returns the complaint about the example, once some of its text has been replaced.
fn complaint(from: Str, to: Str) -> Text {
  _ = parse(blade_bytes.replace(from, to)) catch e { return e.message }
  "accepted"
}

test "the example is read, with the default search" {
  job = parse(blade_bytes)
  expect job.zones.map(zone => copy zone.name) == ["root", "spar", "tip"]
  expect job.material_of(job.zones[0].layers[1]).resin_mass_percent == 28.0
  expect job.zones[2].heater.max_cooling_w_per_m2 == 0.0
  expect job.search == Search {}
}

test "a number in the wrong unit is refused" {
  expect complaint(`"e1_kj_per_mol": 53`, `"e1_kj_per_mol": 53000`)
    == `"resin.e1_kj_per_mol": must be 0 to 1000`
  expect complaint(`"min_cure_percent": 95`, `"min_cure_percent": 0.95`)
    == `"min_cure_percent": must be a percentage above 1, and at most 100`
  expect complaint(`"thickness_mm": 60`, `"thickness_mm": 0`)
    == `"zones[0].layers[1].thickness_mm": must be 0.001 to 1000`
}

test "a number that isn't finite is refused" {
  number = each(`"NaN"`, `"Infinity"`, "1e999")
  expect complaint(`"m": 0.8`, "\"m\": {number}").contains("resin.m")
}

test "slices that are too thin are refused" {
  expect complaint(`"zones"`, `"search": { "max_slice_mm": 0.001 }, "zones"`)
    == `"search.max_slice_mm": must be 0.1 to 1000`
}

test "a misspelled field isn't left at its default" {
  expect complaint("max_cooling_w_per_m2", "max_coolng_w_per_m2").contains("max_coolng_w_per_m2")
}

test "parts of a job that contradict each other are refused" {
  expect complaint(`"limit_c": 100`, `"limit_c": 25`) == "limit_c must be above room_c"
  expect complaint(`"max_c": 90`, `"max_c": 25`) == `zone "tip": heater.max_c must be above room_c`
  expect complaint(`"spar"`, `"root"`) == `zone "root": another zone has this name`
  expect complaint(`"balsa":`, `"foam":`) == `zone "tip": there's no material named "balsa"`
  expect complaint(`"resin_mass_percent": 28`, `"resin_mass_percent": 0`)
    == `zone "root": no layer has any resin`
}

test "a name can't break the report's lines" {
  name = each(`"a\nb"`, `"\u001b[2J"`, `" "`)
  expect complaint(`"tip"`, name) == `"zones[2].name": must be one line of text`
}

test "a damaged file is read or refused, without a panic" (position: u16, new_byte: u8?) {
  var source = copy blade_bytes
  index = Int(position) % source.size
  if new_byte is some(byte) { source[index] = byte } else { source.truncate(index) }
  _ = parse(source) catch e {
    expect not e.message.is_empty()
    return
  }
}
