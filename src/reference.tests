// An independent model of the physics, which shares no code with the program. It uses 64-bit
// floats, the library's exp and pow, and explicit steps that are short enough to be stable.
import ./job { Job, Resin, Zone }

pub data Reference { peak_c: F64, cured_minute: F64? }

pub data Node { capacity: F64 = 0.0, resin_kg: F64 = 0.0, celsius: F64, cure: F64 = 0.0 }

// Returns the nodes from the mold upward, and the conductances between them.
pub fn slice(job: Job, zone: Zone) -> (List<Node>, List<F64>) {
  room = F64(job.room_c)
  var nodes: List<Node> = [Node { celsius: room }], conductances = List<F64>()
  for layer in zone.layers {
    material = job.materials.get(layer.material) else panic("no such material")
    var slices = 1
    while layer.thickness_mm / F64(slices) > job.search.max_slice_mm { slices += 1 }
    meters = layer.thickness_mm / F64(1000 * slices)
    for _ in 0..slices {
      nodes.push(Node { celsius: room })
      conductances.push(material.conductivity_w_per_m_k / meters)
      for edit node in nodes[nodes.size - 2..] {
        kg = 0.5 * meters * material.density_kg_per_m3
        node.capacity += kg * material.specific_heat_j_per_kg_k
        node.resin_kg += kg * material.resin_mass_percent / 100.0
      }
    }
  }

  (nodes, conductances)
}

pub fn cure_rate(resin: Resin, cure: F64, celsius: F64) -> F64 {
  rt = 8.314462618 * (celsius + 273.15)
  k1 = resin.a1_per_s * (-1000.0 * resin.e1_kj_per_mol / rt).exp()
  k2 = resin.a2_per_s * (-1000.0 * resin.e2_kj_per_mol / rt).exp()
  (k1 + k2 * cure.pow(resin.m)) * (1.0 - cure).pow(resin.n)
}

// `setpoint_c` gives none while the heater is off.
pub fn run(job: Job, zone: Zone, step_s: F64, setpoint_c: fn(F64) -> F64?) -> Reference {
  (room, resin) = (F64(job.room_c), job.resin)
  (at_start, conductances) = slice(job, zone)
  var nodes = copy at_start
  var seconds = 0.0, found = Reference { peak_c: room, cured_minute: none }
  while seconds < 60.0 * F64(job.search.max_minutes) {
    seconds += step_s
    var watts = List.filled(nodes.size, 0.0)
    for i, conductance in conductances {
      upward = conductance * (nodes[i].celsius - nodes[i + 1].celsius)
      watts[i] -= upward
      watts[i + 1] += upward
    }

    watts[nodes.size - 1] -= zone.top_loss_w_per_m2_k * (nodes[nodes.size - 1].celsius - room)
    for i in 0..nodes.size {
      edit node = nodes[i]
      rate = cure_rate(resin, node.cure, node.celsius)
      node.cure += rate * step_s
      watts[i] += rate * node.resin_kg * resin.heat_j_per_g * 1000.0
      if i == 0 and setpoint_c(seconds / 60.0) is some(celsius) {
        wanted = (celsius - node.celsius) * node.capacity / step_s - watts[0]
        watts[0] += wanted.clamp(
          -zone.heater.max_cooling_w_per_m2,
          zone.heater.max_heating_w_per_m2,
        )
      }

      node.celsius += watts[i] * step_s / node.capacity
      found.peak_c = max(found.peak_c, node.celsius)
    }

    is_cured = nodes.all(node => node.resin_kg == 0.0 or 100.0 * node.cure >= job.min_cure_percent)
    if is_cured and found.cured_minute is none { found.cured_minute = seconds / 60.0 }
  }

  found
}
