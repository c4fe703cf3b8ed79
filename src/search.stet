// Finds the nearest value of a figure at which the advice changes.
//
// Bisection or a fixed grid could miss it, since a rebate or a rounding can make another scheme
// better for just a few rupees. But as one figure moves, each scheme's tax only moves one way, so
// the taxes at the two ends of a stretch bound all those between. The search passes over a stretch
// where those bounds show that no rival can win, and divides any other among the lanes again.
import ./block { Block, Row, lanes }
import ./clients { Client }
import ./figures { Figures, Lever }
import ./money { Figure }
import ./schemes { Scheme }
import ./vector_tax { Plan, greater, lesser }

// The lanes hold the ends of this many stretches.
const stretches = lanes - 1

// A scheme that the client can use up to some turnover.
data Candidate { scheme: Size, plan: read Plan, ceiling: F64 }

type Search {
  entered: read Figures,
  lever: Lever,
  advised: Candidate?,
  rivals: List<Candidate>,
  figures: Block,
}

// Goes from the entered value as far as `end`, and returns the first value at which the advice
// isn't `advice`, which has to be the advice on the entered figures.
pub fn first_change(
  schemes: [Scheme],
  plans: [Plan],
  client: Client,
  advice: Size?,
  lever: Lever,
  end: Figure,
) -> Figure? {
  require plans.size == schemes.size

  entered = client.figures
  var search = Search {
    entered,
    lever,
    advised: none,
    rivals: [],
    figures: Block.repeating(entered),
  }

  for i, scheme in schemes {
    ceiling = scheme.ceiling(client)
    if ceiling < 0 { continue }
    candidate = Candidate { scheme: i, plan: plans[i], ceiling: F64(ceiling) }
    if advice == i { search.advised = candidate } else { search.rivals.push(candidate) }
  }

  search.between(entered.value_of(lever), end)
}

fn Search.between(edit self, from: Figure, to: Figure) -> Figure? {
  // A power of the number of stretches keeps every lane busy at the finer levels.
  distance = (to - from).abs()
  var stride = 1
  while stride * stretches < distance { stride *= stretches }

  sign = (to - from).sign()
  var values = [0; lanes]
  for k in 0..lanes { values[k] = from + sign * min(k * stride, distance) }
  @move_to(block.row_of(values))
  doubts = @doubts(is_exact: stride == 1)
  for k in 0..lanes {
    if doubts[k] == 0.0 { continue }
    if stride == 1 { return values[k] }
    if k < stretches and @between(values[k], values[k + 1]) is some(found) { return found }
  }

  none
}

fn Search.move_to(edit self, values: Row) {
  match @lever {
    :turnover => @figures.set_turnovers(@entered, values)
    :deduction(head) => @figures.deductions[head] = values
  }
}

// Returns 1 in each lane where the advice may change somewhere up to the next lane's value, and
// otherwise 0. If `is_exact`, each lane only stands for its own value, so a 1 means that it does.
simd fn Search.doubts(self, is_exact: Bool) -> Row {
  (least_turnover, most_turnover) = bounds(@figures.turnover, is_exact)

  // With no advice, any scheme that the client can use is a change.
  var doubts = [0.0; lanes], most_tax = [F64.infinity(); lanes]
  if @advised is some(advised) {
    most_tax = bounds(advised.plan.payable(@figures), is_exact).1
    for k in 0..lanes {
      doubts[k] = if most_turnover[k] > advised.ceiling { 1.0 } else { 0.0 }
    }
  }

  for rival in @rivals {
    (least_tax, _) = bounds(rival.plan.payable(@figures), is_exact)
    wins_ties = @advised is some(advised) and rival.scheme < advised.scheme
    head_start = if wins_ties { 1.0 } else { 0.0 }
    for k in 0..lanes {
      may_win = (least_turnover[k] <= rival.ceiling) & (least_tax[k] - head_start < most_tax[k])
      doubts[k] = if may_win { 1.0 } else { doubts[k] }
    }
  }

  doubts
}

// Returns the least and the most that an amount can be in each lane's stretch.
inline fn bounds(amounts: Row, is_exact: Bool) -> (Row, Row) {
  var least = amounts, most = amounts
  if not is_exact {
    var next = amounts
    for k in 0..stretches { next[k] = amounts[k + 1] }
    for k in 0..lanes {
      least[k] = lesser(amounts[k], next[k])
      most[k] = greater(amounts[k], next[k])
    }
  }

  (least, most)
}
