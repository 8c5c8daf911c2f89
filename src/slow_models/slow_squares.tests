// The slow search's own least squares, which the real one has to match to the last bit.
import math

// The condition `step[plus] - step[minus] + slack >= 0`, where an absent term is 0.
pub data Limit { plus: Int? = none, minus: Int? = none, slack: F64 }

// A broken limit pushes back like a spring, which is so stiff that it hardly gives.
const stiffness = 1e8

// The equations `matrix * step = right`. The matrix is symmetric, and stored row by row.
pub type Equations { matrix: List<F64>, right: List<F64> }

// `slopes[i][j]` is how fast error j changes with unknown i.
pub fn Equations.new(slopes: [List<F64>], errors: [F64]) -> Equations {
  n = slopes.size
  var matrix = List.filled(n * n, 0.0)
  for i in 0..n {
    for j in 0..=i {
      matrix[i * n + j] = math.dot(slopes[i], slopes[j])
      matrix[j * n + i] = matrix[i * n + j]
    }
  }

  Equations { matrix, right: slopes.map(row => -math.dot(row, errors)) }
}

// The step that minimizes the squared errors plus `damping` times its own squared length. Each
// pass puts springs on the limits that the last one broke, until that set stops changing. On the
// rare problem where it doesn't, the step may break a limit, so the caller has the last word.
pub fn Equations.step(self, damping: F64, limits: [Limit]) -> List<F64> {
  require damping > 0.0

  n = @right.size
  var step = List<F64>(), pressed = List<Limit>()
  for _ in 0..=limits.size {
    var equations = copy self
    for i in 0..n { equations.matrix[i * n + i] += damping }
    for limit in pressed { equations.add_spring(limit) }
    step = equations.solve()

    broken = limits.filter(limit => limit.is_broken_by(step))
    if broken == pressed { break }
    pressed = broken
  }

  step
}

fn Limit.is_broken_by(self, step: [F64]) -> Bool {
  (@plus.map(i => step[i]) else 0.0) - (@minus.map(i => step[i]) else 0.0) + @slack < 0.0
}

fn Equations.add_spring(edit self, limit: Limit) {
  n = @right.size
  terms = [(limit.plus, 1.0), (limit.minus, -1.0)]
  for (row, row_sign) in terms {
    i = row else continue
    @right[i] -= stiffness * row_sign * limit.slack
    for (column, column_sign) in terms {
      if column is some(j) { @matrix[i * n + j] += stiffness * row_sign * column_sign }
    }
  }
}

// Gaussian elimination. The damping makes the matrix positive definite, so it needs no pivoting.
fn Equations.solve(take self) -> List<F64> {
  n = @right.size
  var matrix = take @matrix, answer = take @right
  for pivot in 0..n {
    for row in pivot + 1..n {
      factor = matrix[pivot * n + row] / matrix[pivot * n + pivot]
      for column in row..n {
        matrix[row * n + column] -= factor * matrix[pivot * n + column]
      }

      answer[row] -= factor * answer[pivot]
    }
  }

  for row in reverse 0..n {
    for column in row + 1..n { answer[row] -= matrix[row * n + column] * answer[column] }
    answer[row] /= matrix[row * n + row]
  }

  answer
}
