const blade_bytes: [u8] = embed "../examples/blade.json"

fn complaint_about(source: [u8]) -> Text {
  _ = parse(source) catch e { return e.message }
  "accepted"
}

// Returns the complaint about the example, once some of its text has been replaced.
fn complaint(from: Str, to: Str) -> Text { complaint_about(blade_bytes.replace(from, to)) }

test "the example is read, with the default search" {
  job = parse(blade_bytes)
  expect job.zones.map(zone => copy zone.name) == ["root", "spar", "tip"]
  expect job.material_of(job.zones[0].layers[1]).resin_mass_percent == 28.0
  expect job.zones[2].heater.max_cooling_w_per_m2 == 0.0
  expect job.search == Search {}
}

test "a number in the wrong unit is refused" {
  expect complaint(`"e1_kj_per_mol": 53`, `"e1_kj_per_mol": 53000`)
    == `"resin.e1_kj_per_mol": must be 0 to 1000`
  expect complaint(`"min_cure_percent": 95`, `"min_cure_percent": 0.95`)
    == `"min_cure_percent": must be a percentage above 1, and at most 100`
  expect complaint(`"thickness_mm": 60`, `"thickness_mm": 0`)
    == `"zones[0].layers[1].thickness_mm": must be 0.001 to 1000`
}

// The fields are found by their names, so this also covers any that's added later.
test "no percentage of a job can be written as a fraction" (drawn: u16) {
  fraction = each(1.0, 5e-324, (F64(drawn) + 1.0) / 65_536.0)
  source = json.encode(Job { ..parse(blade_bytes), variants: [Variant { name: "a", room_c: 20 }] })
  parts = source.split_text(`_percent":`).map(part => "{part}")
  expect parse(source) succeeds
  expect parts.size > 8

  for i in 1..parts.size {
    var changed = copy parts
    end = parts[i].find_in(ascii_set(",}")) else panic("a number should end")
    changed[i] = "{fraction}{parts[i][end..]}"
    (_, some(name)) = parts[i - 1].cut_last('"') else panic("a field should have a name")
    expect complaint_about(changed.join(`_percent":`)).contains("{name}_percent\": must be ")
  }
}

test "a number that isn't finite is refused" {
  number = each(`"NaN"`, `"Infinity"`, "1e999")
  expect complaint(`"m": 0.8`, "\"m\": {number}").contains("resin.m")
}

test "slices that are too thin are refused" {
  expect complaint(`"zones"`, `"search": { "max_slice_mm": 0.001 }, "zones"`)
    == `"search.max_slice_mm": must be 0.1 to 1000`
}

test "a misspelled field isn't left at its default" {
  expect complaint("max_cooling_w_per_m2", "max_coolng_w_per_m2").contains("max_coolng_w_per_m2")
}

test "parts of a job that contradict each other are refused" {
  expect complaint(`"limit_c": 100`, `"limit_c": 25`) == "limit_c must be above room_c"
  expect complaint(`"max_c": 90`, `"max_c": 25`) == `zone "tip": heater.max_c must be above room_c`
  expect complaint(`"spar"`, `"root"`) == `zone "root": another zone has this name`
  expect complaint(`"balsa":`, `"foam":`) == `zone "tip": there's no material named "balsa"`
  expect complaint(`"resin_mass_percent": 28`, `"resin_mass_percent": 0`)
    == `zone "root": no layer has any resin`
}

test "a name can't break the report's lines" {
  name = each(`"a\nb"`, `"\u001b[2J"`, `" "`)
  expect complaint(`"tip"`, name) == `"zones[2].name": must be one line of text`
}

test "a damaged file is read or refused, without a panic" (position: u16, new_byte: u8?) {
  var source = copy blade_bytes
  index = Int(position) % source.size
  if new_byte is some(byte) { source[index] = byte } else { source.truncate(index) }
  _ = parse(source) catch e {
    expect not e.message.is_empty()
    return
  }
}

// Returns the complaint about the example with these variants, and some of its text replaced.
fn variant_complaint(variants: Str, from: Str = "root", to: Str = "root") -> Text {
  source = blade_bytes.replace(from, to).replace(`"zones"`, "\"variants\": [{variants}], \"zones\"")
  complaint_about(source)
}

test "variants follow nominal in their order, and all but a name is optional" {
  listed = `"variants": [{"name": "b", "heat_percent": 50.5, "room_c": 20}, {"name": "a"}], "zones"`
  expect parse(blade_bytes.replace(`"zones"`, listed)).nominal_and_variants() == [
    Variant { name: "nominal" },
    Variant { name: "b", heat_percent: 50.5, room_c: 20 },
    Variant { name: "a" },
  ]
}

test "a variant's percentages run from 50 to 200" {
  field = each("heat_percent", "speed_percent", "thickness_percent")
  for percent in ["50", "92.5", "200"] {
    expect variant_complaint("\{\"name\": \"a\", \"{field}\": {percent}}") == "accepted"
  }

  for percent in ["5", "49.99", "200.01", "-100"] {
    expect variant_complaint("\{\"name\": \"a\", \"{field}\": {percent}}")
      == "\"variants[0].{field}\": must be 50 to 200"
  }
}

test "any other bad value in a variant is refused by its field's name" {
  (variant, field) = each(
    (`{"name": "a", "room_c": 20.5}`, "room_c"),
    (`{"name": "a", "room_c": -51}`, "room_c"),
    (`{"name": "a", "room_c": null}`, "room_c"),
    (`{"name": "a", "heat_percent": "NaN"}`, "heat_percent"),
    (`{"room_c": 20}`, "name"),
    (`{"name": " "}`, "name"),
    (`{"name": "a\nb"}`, "name"),
  )
  expect variant_complaint(variant).starts_with("\"variants[0].{field}\": ")
}

test "a variant can't change any other field of the job" {
  expect variant_complaint(`{"name": "a", "limit_c": 90}`)
    == `"variants[0]": line 17: the name at column 30 isn't allowed here`
}

test "a variant's name is its own" {
  expect variant_complaint(`{"name": "nominal"}`)
    == `"variants[0].name": "nominal" is already taken`
  expect variant_complaint(`{"name": "a"}, {"name": "b"}, {"name": "a"}`)
    == `"variants[2].name": "a" is already taken`
}

test "a variant whose numbers would get the job refused is named" {
  expect variant_complaint(`{"name": "summer", "room_c": 89}, {"name": "sauna", "room_c": 90}`)
    == `variant "sauna": zone "tip": heater.max_c must be above room_c`
  expect variant_complaint(`{"name": "a", "room_c": 100}`)
    == `variant "a": limit_c must be above room_c`
  expect variant_complaint(`{"name": "a", "heat_percent": 101}`, "430", "10000")
    == `variant "a": heat_percent takes heat_j_per_g out of its range`
  expect variant_complaint(`{"name": "a", "speed_percent": 101}`, "1.2e5", "1e100")
    == `variant "a": speed_percent takes a2_per_s out of its range`
  expect variant_complaint(`{"name": "a", "speed_percent": 50}`, "2.0e4", "5e-324")
    == `variant "a": speed_percent takes a1_per_s out of its range`
  expect variant_complaint(`{"name": "a", "thickness_percent": 101}`, ": 30 ", ": 1000 ")
    == `variant "a": zone "spar": thickness_percent takes a thickness_mm out of its range`
  expect variant_complaint(`{"name": "a", "thickness_percent": 99}`, ": 30 ", ": 0.001 ")
    == `variant "a": zone "spar": thickness_percent takes a thickness_mm out of its range`
  expect variant_complaint(`{"name": "a", "thickness_percent": 125}`, ": 30 ", ": 800 ")
    == "accepted"
}

test "a zone can be simulated unless it lacks a material, or a variant is out of range" {
  job = Job { ..parse(blade_bytes), variants: [Variant { name: "a", thickness_percent: 101.0 }] }
  expect job.zones.all(zone => job.can_simulate(zone))

  (material, thickness_mm) = each(("foam", 1.0), ("glass", 1000.0))
  expect not job.can_simulate(Zone { ..job.zones[0], layers: [Layer { material, thickness_mm }] })
}

test "a variant is the job as it would be written with its numbers" {
  written = blade_bytes
    .replace(`"room_c": 25`, `"room_c": 20`)
    .replace("430", "451.5")
    .replace("2.0e4", "18400")
    .replace("1.2e5", "110400")
  expected = parse(written)
  variant = Variant {
    name: "a",
    heat_percent: 105.0,
    speed_percent: 92.0,
    thickness_percent: 110.0,
    room_c: 20,
  }

  job = parse(blade_bytes)
  Setup { job: varied, zone: spar, first_setpoint_c } = Setup(job, job.zones[1], variant)
  expect first_setpoint_c == 25
  expect (varied.room_c, varied.resin) == (expected.room_c, expected.resin)
  expect spar.layers.map(layer => layer.thickness_mm) == [0.66, 2.2, 33.0, 2.2]
}
