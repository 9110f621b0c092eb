// Works out the resistance that four stakes see in soil with walls in it.
//
// Each wall changes the logarithm of the apparent resistivity in proportion to its share of the
// combination's sensitivity (Loke and Barker, 1995). That's right for uniform ground and for faint
// walls, and overstates a wall that's very different from its soil.
import math { pi }
import ./plan { Combination }
import ./site { Site }

// A rectangle in the section under the line, by its center and its size in meters.
data Cell { x: F64, z: F64, width: F64, height: F64 }

// Across the line, a cell is sampled at sinh(t) times its distance from the nearest stake. That
// puts most samples where the field is strong, and still reaches far out.
const samples = 8
const t_step = 0.6
const offsets: List<F64> = List.filled_by(samples, k => sample_t(k).sinh())
const weights: List<F64> = List.filled_by(samples, k => t_step * sample_t(k).cosh())

fn sample_t(k: Int) -> F64 { (F64(k) + 0.5) * t_step }

inline fn inverse_cube(x: F64, rest_squared: F64) -> F64 {
  squared = x * x + rest_squared
  1.0 / (squared * squared.sqrt())
}

// Integrates, across the line, the product of the current pair's field and the field that the
// voltage pair would have if it carried the current. `stakes` has the positions of a, b, m and n.
simd fn field_product(stakes: [F64; 4], x: F64, z: F64, nearest: F64) -> F64 {
  (xa, xb, xm, xn) = (x - stakes[0], x - stakes[1], x - stakes[2], x - stakes[3])
  var terms = [0.0; samples]
  for k in 0..samples {
    y = nearest * offsets[k]
    rest = y * y + z * z
    (a, b) = (inverse_cube(xa, rest), inverse_cube(xb, rest))
    (m, n) = (inverse_cube(xm, rest), inverse_cube(xn, rest))
    terms[k] = weights[k] * ((xa * a - xb * b) * (xm * m - xn * n) + rest * (a - b) * (m - n))
  }

  var total = 0.0
  for term in terms { total += term }
  2.0 * nearest * total
}

// Halves a cell until it's small beside its distance from the stakes. A cell that touches a stake
// never is, so halving also stops at `finest`.
fn integrate(stakes: [F64; 4], cell: Cell, finest: F64) -> F64 {
  Cell { x, z, width, height } = cell
  var along = F64.infinity()
  for stake in stakes { along = min(along, (x - stake).abs()) }
  nearest = max((along * along + z * z).sqrt(), finest / 4.0)
  if max(width, height) <= max(nearest / 4.0, finest) {
    return width * height * field_product(stakes, x, z, nearest)
  }

  if width > height {
    half = Cell { ..cell, width: width / 2.0 }
    integrate(stakes, Cell { ..half, x: x - width / 4.0 }, finest)
      + integrate(stakes, Cell { ..half, x: x + width / 4.0 }, finest)
  } else {
    half = Cell { ..cell, height: height / 2.0 }
    integrate(stakes, Cell { ..half, z: z - height / 4.0 }, finest)
      + integrate(stakes, Cell { ..half, z: z + height / 4.0 }, finest)
  }
}

// The volts from m to n for each amp from a to b.
pub fn ohms(field: Site, combination: Combination) -> F64 {
  var stakes = [0.0; 4]
  for index, stake in combination.stakes() { stakes[index] = F64(stake) * field.spacing }
  factor = combination.geometric_factor(field.spacing)
  var log_resistivity = field.soil_resistivity.ln()
  for wall in field.walls {
    cell = Cell {
      x: (wall.left + wall.right) / 2.0,
      z: (wall.top + wall.bottom) / 2.0,
      width: wall.right - wall.left,
      height: wall.bottom - wall.top,
    }

    share = factor / (4.0 * pi * pi) * integrate(stakes, cell, field.spacing / 256.0)
    log_resistivity += share * (wall.resistivity / field.soil_resistivity).ln()
  }

  log_resistivity.exp() / factor
}
