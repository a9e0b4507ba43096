// Designs that make rings hard to fit. They have apertures, and never collide. For designs with
// reference surfaces and tolerances, see generated_rows.tests.
import random
import ./designs { Designed, caps_of }
import ./geometry { Cap, collides }

// Draws lenses until it has some whose glass doesn't collide.
pub fn draw_design(seed: u32) -> List<Designed> {
  var rng = random.new(seed)
  loop {
    design = draw_lenses(edit rng)
    if not collides(caps_of(design)) { return design }
  }
}

// Draws two to four lenses, which may be cemented, with deep curves that are often close together.
fn draw_lenses(edit rng: random.Rng) -> List<Designed> {
  var design = List<Designed>(), position = 0.0
  for _ in 0..2 + rng.below(3) {
    width = pick(edit rng, [24.0, 24.0, 23.5, 17.5, 10.0])
    materials: List<Str> = if rng.below(5) == 0 {
      ["CROWN", "FLINT", "AIR"]
    } else {
      ["CROWN", "AIR"]
    }

    for behind in materials {
      diameter = if rng.below(4) == 0 { pick(edit rng, [24.0, 17.5, 10.0]) } else { width }
      open = diameter * pick(edit rng, [0.0, 0.0, 0.3, 0.5, 0.7, 0.9, 0.937, 0.98, 0.9999])
      cap = Cap {
        position,
        radius: pick(edit rng, [0.0, 13.0, -13.0, 19.0, -19.0, 47.123456, -47.123456]),
        diameter,
        behind,
        radius_limits: none,
      }

      design.push(Designed { cap, aperture: if open > 0.0 { open } else { none } })
      position += pick(
        edit rng,
        if behind == "AIR" { [0.4, 1.7, 5.003, 9.4567891] } else { [1.3, 5.003, 17.0] },
      )
    }
  }

  design
}

fn pick(edit rng: random.Rng, choices: [F64]) -> F64 { choices[rng.below(choices.size)] }
