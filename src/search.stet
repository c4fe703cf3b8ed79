// Finds the nearest value of each figure, in each direction, at which the advice changes.
import ./block { Row, lanes }
import ./duel { Bounds, Duel, Side, doubtful_stretches, margin }
import ./figures { Figures }
import ./money { Figure, max_entered }
import ./outcomes { Grid, level_count, steps_each_way }
import ./plan { Plan }
import ./standing { Standing }

pub data Changes { below: Figure? = none, above: Figure? = none }

const no_tax: Row = [0.0; lanes]

// Searches the grid's range of turnover. The grid rules out most of it for most rivals.
pub simd fn in_turnover(
  plans: [Plan],
  entered: Figures,
  standing: Standing,
  grid: Grid,
) -> Changes {
  start = entered.turnover
  var lowest: Int = grid.turnover(0), highest: Int = grid.turnover(level_count - 1)
  var changes = Changes {}

  // With no advice, any scheme that the client can use is a change.
  advised = standing.today.advice else {
    if standing.ceilings.max() is some(opens) and opens >= lowest { changes.below = opens }
    return changes
  }

  if standing.ceilings[advised] < highest {
    highest = standing.ceilings[advised]
    changes.above = highest + 1
  }

  for rival, ceiling in standing.ceilings {
    if (rival == advised) | (ceiling < lowest) { continue }

    // A near copy that allows clearly less can only match the advised scheme at no tax at all.
    is_trailing = plans[rival].differs_only_in_deductions(plans[advised])
      & (standing.allowed[advised] - standing.allowed[rival] >= plans[rival].schedule.sure_rise)
    to_match = if is_trailing { no_tax } else { grid.advised_taxes }
    doubts = doubtful_stretches(to_match, grid.least_taxes[rival], margin(advised, rival))
    doubts_below = doubts & u16((1 << steps_each_way) - 1)
    doubts_above = (doubts ^ doubts_below) & u16((1 << (level_count - 1)) - 1)
    if (doubts_below | doubts_above) == 0 { continue }

    var duel = Duel {
      entered,
      lever: :turnover,
      way: -1,
      advised: Side {
        plan: plans[advised],
        rest: entered.other_income - standing.allowed[advised],
      },
      rival: Side { plan: plans[rival], rest: entered.other_income - standing.allowed[rival] },
      margin: margin(advised, rival),
    }

    rows = Rows {
      grid,
      advised: to_match,
      rival: grid.least_taxes[rival],
      is_exact: standing.allowed[rival] == 0,
    }

    if rows.first_win(duel, doubts_below, min(start, ceiling), lowest) is some(found) {
      (changes.below, lowest) = (some(found), found + 1)
    }

    duel.way = 1
    if rows.first_win(duel, doubts_above, start, min(highest, ceiling)) is some(found) {
      (changes.above, highest) = (some(found), found - 1)
    }
  }

  changes
}

data Rows { grid: read Grid, advised: read Row, rival: read Row, is_exact: Bool }

// Searches the doubtful stretches between the grid's levels, as far as they're from `from` to `to`.
inline fn Rows.first_win(self, duel: Duel, doubts: u16, from: Int, to: Int) -> Figure? {
  var left = doubts
  while left != 0 {
    (lowest, highest) = (left.trailing_zeros(), left.bit_width() - 1)
    stretch = if duel.way > 0 { lowest } else { highest }
    left ^= u16(1) << stretch

    // Where both taxes are moving, it's quicker to divide all the doubtful stretches as one.
    bounds = Bounds(@advised, @rival, @is_exact, stretch)
    is_together = (left != 0) & (not bounds.is_advised_flat) & (not bounds.is_rival_flat)
    bottom = @grid.turnover(if is_together { lowest } else { stretch })
    top = @grid.turnover(1 + if is_together { highest } else { stretch })
    (start, end) = if duel.way > 0 {
      (max(bottom, from), min(top, to))
    } else {
      (min(top, from), max(bottom, to))
    }

    if is_together { return duel.first_win(start, end) }
    if duel.first_win_within(bounds, start, end) is some(found) { return found }
  }

  none
}

// Searches every amount of each deduction that can be entered.
pub simd fn in_deductions(
  plans: [Plan],
  entered: Figures,
  standing: Standing,
  edit changes: [Changes],
) {
  require changes.size == entered.deductions.size

  changes.fill(Changes {})
  (advised, advised_tax) = standing.today.best() else return
  for column in standing.columns {
    rival = column.scheme
    to_beat = advised_tax - margin(advised, rival)
    if rival == advised or to_beat < 0 or not plans[rival].has_deductions { continue }

    // The advised scheme's tax can only fall, so the rival needs at least this much more.
    needed = standing.nets[rival] - plans[rival].schedule.most_net(to_beat)
    for head, claimed in entered.deductions {
      from = claimed + needed
      to = min(plans[rival].caps[head], (changes[head].above else max_entered + 1) - 1)
      if from > to { continue }
      if claimed >= plans[advised].caps[head] {
        changes[head].above = from
      } else if over_deduction(plans, entered, standing, head, 1, advised, rival)
            .first_win(from, to)
          is some(found) {
        changes[head].above = found
      }
    }
  }

  if standing.allowed[advised] == 0 { return }
  for head, claimed in entered.deductions {
    counted = min(claimed, plans[advised].caps[head])
    if counted == 0 { continue }

    // A rival's tax can only rise, so it has to be low enough already for the advised one to reach.
    most_tax = plans[advised].schedule.payable(standing.nets[advised] + counted)
    for column in standing.columns {
      rival = column.scheme
      if rival == advised or column.working.payable + margin(advised, rival) > most_tax { continue }
      to = (changes[head].below else -1) + 1
      if over_deduction(plans, entered, standing, head, -1, advised, rival)
            .first_win(counted - 1, to)
          is some(found) {
        changes[head].below = found
      }
    }
  }
}

inline fn over_deduction(
  plans: [Plan],
  entered: Figures,
  standing: Standing,
  head: Size,
  way: Int,
  advised: Size,
  rival: Size,
) -> Duel {
  claimed = entered.deductions[head]
  Duel {
    entered,
    lever: :deduction(head),
    way,
    advised: Side {
      plan: plans[advised],
      rest: standing.nets[advised] + min(claimed, plans[advised].caps[head]),
    },
    rival: Side {
      plan: plans[rival],
      rest: standing.nets[rival] + min(claimed, plans[rival].caps[head]),
    },
    margin: margin(advised, rival),
  }
}
