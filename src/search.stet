// Finds the nearest value of each figure, in each direction, at which the advice changes.
//
// It takes one rival at a time. But a rival that costs nearly the same over a long range is slow to
// rule out, and another may win long before. So when patience runs out, it takes them all abreast.
import ./block { Row, lanes }
import ./duel { Bounds, Duel, Side, doubtful_stretches, margin }
import ./exact_lanes
import ./figures { Figures, Lever }
import ./money { Figure, max_entered }
import ./outcomes { Grid, level_count, steps_each_way }
import ./plan { Plan }
import ./schemes { closed }
import ./standing { Standing }

pub data Changes { below: Figure? = none, above: Figure? = none }

const no_tax: Row = [0.0; lanes]

const patience_per_scheme = 16

// Searches the grid's range of turnover. The grid rules out most of it for most rivals.
pub simd fn in_turnover(
  plans: [Plan],
  entered: Figures,
  standing: Standing,
  grid: Grid,
) -> Changes {
  start = entered.turnover
  var lowest: Int = grid.turnover(0), highest: Int = grid.turnover(level_count - 1)
  var changes = Changes {}

  // With no advice, any scheme that the client can use is a change.
  advised = standing.today.advice else {
    if standing.ceilings.max() is some(opens) and opens >= lowest { changes.below = opens }
    return changes
  }

  if standing.ceilings[advised] < highest {
    highest = standing.ceilings[advised]
    changes.above = highest + 1
  }

  var patience = patience_per_scheme * plans.size
  for rival, ceiling in standing.ceilings {
    if (rival == advised) | (ceiling < lowest) { continue }

    // A near copy that allows clearly less can only match the advised scheme at no tax at all.
    is_trailing = plans[rival].differs_only_in_deductions(plans[advised])
      & (standing.allowed[advised] - standing.allowed[rival] >= plans[rival].schedule.sure_rise)
    to_match = if is_trailing { no_tax } else { grid.advised_taxes }
    doubts = doubtful_stretches(to_match, grid.least_taxes[rival], margin(advised, rival))
    doubts_below = doubts & u16((1 << steps_each_way) - 1)
    doubts_above = (doubts ^ doubts_below) & u16((1 << (level_count - 1)) - 1)
    if (doubts_below | doubts_above) == 0 { continue }

    var duel = duel_over(plans, entered, standing, :turnover, -1, advised, rival)
    rows = Rows {
      grid,
      advised: to_match,
      rival: grid.least_taxes[rival],
      is_exact: standing.allowed[rival] == 0,
    }

    if rows.first_win(duel, doubts_below, min(start, ceiling), lowest, edit patience)
        is some(found) {
      (changes.below, lowest) = (some(found), found + 1)
    }

    duel.way = 1
    if rows.first_win(duel, doubts_above, start, min(highest, ceiling), edit patience)
        is some(found) {
      (changes.above, highest) = (some(found), found - 1)
    }
  }

  if patience < 0 {
    settle(plans, entered, standing, :turnover, lowest, highest, edit changes)
  }

  changes
}

data Rows { grid: read Grid, advised: read Row, rival: read Row, is_exact: Bool }

// Searches the doubtful stretches between the grid's levels, as far as they're from `from` to `to`.
inline fn Rows.first_win(
  self,
  duel: Duel,
  doubts: u16,
  from: Int,
  to: Int,
  edit patience: Int,
) -> Figure? {
  var left = doubts
  while left != 0 {
    (lowest, highest) = (left.trailing_zeros(), left.bit_width() - 1)
    stretch = if duel.way > 0 { lowest } else { highest }
    left ^= u16(1) << stretch

    // Where both taxes are moving, it's quicker to divide all the doubtful stretches as one.
    bounds = Bounds(@advised, @rival, @is_exact, stretch)
    is_together = (left != 0) & (not bounds.is_advised_flat) & (not bounds.is_rival_flat)
    bottom = @grid.turnover(if is_together { lowest } else { stretch })
    top = @grid.turnover(1 + if is_together { highest } else { stretch })
    (start, end) = if duel.way > 0 {
      (max(bottom, from), min(top, to))
    } else {
      (min(top, from), max(bottom, to))
    }

    if is_together { return duel.first_win(start, end, edit patience) }
    if duel.first_win_within(bounds, start, end, edit patience) is some(found) { return found }
  }

  none
}

// Searches every amount of each deduction that can be entered.
pub simd fn in_deductions(
  plans: [Plan],
  entered: Figures,
  standing: Standing,
  edit changes: [Changes],
) {
  require changes.size == entered.deductions.size

  changes.fill(Changes {})
  var patience = patience_per_scheme * plans.size
  as_deductions_rise(plans, entered, standing, edit changes, edit patience)
  as_deductions_fall(plans, entered, standing, edit changes, edit patience)
  if patience >= 0 { return }
  for head in 0..changes.size {
    lowest = (changes[head].below else -1) + 1
    highest = (changes[head].above else max_entered + 1) - 1
    settle(plans, entered, standing, :deduction(head), lowest, highest, edit changes[head])
  }
}

inline fn as_deductions_rise(
  plans: [Plan],
  entered: Figures,
  standing: Standing,
  edit changes: [Changes],
  edit patience: Int,
) {
  (advised, advised_tax) = standing.today.best() else return
  for column in standing.columns {
    rival = column.scheme
    to_beat = advised_tax - margin(advised, rival)
    if rival == advised or to_beat < 0 or not plans[rival].has_deductions { continue }

    // The advised scheme's tax can only fall, so the rival needs at least this much more.
    needed = standing.nets[rival] - plans[rival].schedule.most_net(to_beat)
    for head, claimed in entered.deductions {
      from = claimed + needed
      to = min(plans[rival].caps[head], (changes[head].above else max_entered + 1) - 1)
      if from > to { continue }
      if claimed >= plans[advised].caps[head] {
        changes[head].above = from
      } else if duel_over(plans, entered, standing, :deduction(head), 1, advised, rival)
            .first_win(from, to, edit patience)
          is some(found) {
        changes[head].above = found
      }
    }
  }
}

inline fn as_deductions_fall(
  plans: [Plan],
  entered: Figures,
  standing: Standing,
  edit changes: [Changes],
  edit patience: Int,
) {
  advised = standing.today.advice else return
  if standing.allowed[advised] == 0 { return }
  for head, claimed in entered.deductions {
    counted = min(claimed, plans[advised].caps[head])
    if counted == 0 { continue }

    // A rival's tax can only rise, so it has to be low enough already for the advised one to reach.
    most_tax = plans[advised].schedule.payable(standing.nets[advised] + counted)
    for column in standing.columns {
      rival = column.scheme
      if rival == advised or column.working.payable + margin(advised, rival) > most_tax { continue }
      to = (changes[head].below else -1) + 1
      if duel_over(plans, entered, standing, :deduction(head), -1, advised, rival)
            .first_win(counted - 1, to, edit patience)
          is some(found) {
        changes[head].below = found
      }
    }
  }
}

// Replaces `changes` with any that are nearer, from `lowest` to `highest`.
fn settle(
  plans: [Plan],
  entered: Figures,
  standing: Standing,
  lever: Lever,
  lowest: Int,
  highest: Int,
  edit changes: Changes,
) {
  if abreast(plans, entered, standing, lever, -1, lowest) is some(found) { changes.below = found }
  if abreast(plans, entered, standing, lever, 1, highest) is some(found) { changes.above = found }
}

// Tries every rival on a stretch before going on to the next, which is twice as long.
fn abreast(
  plans: [Plan],
  entered: Figures,
  standing: Standing,
  lever: Lever,
  way: Int,
  end: Int,
) -> Figure? {
  advised = try standing.today.advice
  var from: Int = entered.value_of(lever), reach = 200, patience = Int.max_value()
  var first: Figure? = none
  while first is none and (end - from) * way >= 0 {
    var to = from + way * min(reach, (end - from).abs())
    for rival, ceiling in standing.ceilings {
      limit = if lever is :turnover {
        ceiling
      } else if ceiling >= entered.turnover {
        max_entered
      } else {
        closed
      }

      if rival == advised or limit == closed { continue }
      (start, stop) = if way > 0 { (from, min(to, limit)) } else { (min(from, limit), to) }
      duel = duel_over(plans, entered, standing, lever, way, advised, rival)
      if duel.first_win(start, stop, edit patience) is some(found) {
        (first, to) = (some(found), found - way)
      }
    }

    (from, reach) = (to + way, 2 * reach)
  }

  first
}

inline fn duel_over(
  plans: [Plan],
  entered: Figures,
  standing: Standing,
  lever: Lever,
  way: Int,
  advised: Size,
  rival: Size,
) -> Duel {
  Duel {
    entered,
    lever,
    way,
    advised: Side { plan: plans[advised], rest: rest(plans, entered, standing, lever, advised) },
    rival: Side { plan: plans[rival], rest: rest(plans, entered, standing, lever, rival) },
    margin: margin(advised, rival),
    has_exact_lanes: proof_only(exact_lanes.are_exact(plans, entered)),
  }
}

inline fn rest(
  plans: [Plan],
  entered: Figures,
  standing: Standing,
  lever: Lever,
  scheme: Size,
) -> Int {
  match lever {
    :turnover => entered.other_income - standing.allowed[scheme]
    :deduction(head) =>
      standing.nets[scheme] + min(entered.deductions[head], plans[scheme].caps[head])
  }
}
