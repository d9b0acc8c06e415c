// Where the rings of an ideal parabola focus. Lengths are in millimeters.
import ./notebook { Mask, Mirror }

// A ring's reading is taken to belong to its middle.
pub fn ring_middle(mask: Mask, ring: Int) -> F64 {
  (F64(mask.edges[ring]) + F64(mask.edges[ring + 1])) / 2.0
}

// Returns how far beyond the center's focus the knife finds the ring's.
pub fn focus(mirror: Mirror, mask: Mask, ring: Int) -> F64 {
  r = ring_middle(mask, ring)
  radius = F64(mirror.radius)
  match mirror.source {
    :moving => r * r / (2.0 * radius)
    :fixed => r * r / radius + r.powi(4) / (2.0 * radius.powi(3))
  }
}

test "a fixed source about doubles the knife's travel" {
  mask = Mask { name: "m", edges: [0, 60, 100] }
  mirror = Mirror { name: "m", diameter: 200, radius: 2000, source: :moving }
  expect focus(mirror, mask, 1) == 1.6
  expect focus(Mirror { ..mirror, source: :fixed }, mask, 1).to_fixed(6) == "3.202560"
}
