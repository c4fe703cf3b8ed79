// Repeats a client's comparison over a grid of year-end outcomes.
import ./advice { Comparison }
import ./block { Block, lanes }
import ./clients { Client }
import ./money { Figure, full_rate }
import ./schemes { Scheme }
import ./vector_tax { Plan }

// How far turnover may move either way, as a percentage.
pub type Spread = Int where 1 <= it <= 100

// All of a grid's turnovers fit in one block.
const steps_each_way = 5

const deduction_percentages: List<Int> = [0, 50, 100, 150, 200]

// `change` is in hundredths of a percent.
pub data Level { change: Int, turnover: Figure }

// The outcomes in which each deduction is this percentage of what was entered, one for each level.
pub data Column { deduction_percentage: Int, comparisons: List<Comparison> }

pub data Grid { levels: List<Level>, columns: List<Column> }

// Returns the lowest and highest turnover of any outcome.
pub fn turnover_range(turnover: Figure, spread: Spread) -> (Figure, Figure) {
  (
    level(turnover, spread, -steps_each_way).turnover,
    level(turnover, spread, steps_each_way).turnover,
  )
}

fn level(turnover: Figure, spread: Spread, step: Int) -> Level {
  change = spread * 100 * step / steps_each_way
  Level { change, turnover: turnover + turnover * change / full_rate }
}

pub fn calculate(schemes: [Scheme], plans: [Plan], client: Client, spread: Spread) -> Grid {
  require plans.size == schemes.size

  entered = client.figures
  levels =
    List.filled_by(2 * steps_each_way + 1, i => level(entered.turnover, spread, i - steps_each_way))
  var figures = Block.repeating(entered), turnovers = [0.0; lanes]
  for lane, each in levels { turnovers[lane] = F64(each.turnover) }
  figures.set_turnovers(entered, turnovers)

  has_deductions = entered.deductions.any(claimed => claimed > 0)
  var columns = List<Column>()
  for percentage in deduction_percentages {
    if percentage != 100 and not has_deductions { continue }
    for head, claimed in entered.deductions {
      figures.deductions[head] = [F64(claimed * percentage / 100); lanes]
    }

    payable = vector_tax.payable_by_lane(plans, figures, levels.size)
    comparisons = List.filled_by(levels.size, lane => {
      advice.compare(schemes, client, levels[lane].turnover, payable[lane])
    })

    columns.push(Column { deduction_percentage: percentage, comparisons })
  }

  Grid { levels, columns }
}
