// Finds how far each figure can move, in each direction, before the advice changes or a decision
// stops standing. That's its goal. The goal's scheme is the incumbent, and the others are rivals.
// Under a decision the incumbent needn't be the advice, since a client may keep a dearer scheme.
//
// It takes one rival at a time. But a rival that costs nearly the same over a long range is slow to
// rule out, and another may win long before. So when patience runs out, it takes them all abreast.
part proofs/search

import ./block { Row, WholeRow, lanes }
import ./duel as duels {
  Bounds, Duel, Side, amount_in, are_whole, doubtful_stretches, is_in_stretch, is_read, is_whole,
  least_in, most_in,
}
import ./exact_lanes { are_exact }
import ./figures { Figures, Lever }
import ./formula
import ./goal { Goal, Margin }
import ./money { Figure, max_entered }
import ./monotonic
import ./outcomes { Grid, level_count, steps_each_way }
import ./plan { Plan }
import ./schedule { max_net, unlimited }
import ./schemes { closed }
import ./span { Span, Way, every_amount }
import ./standing { Standing }

const no_tax: Row = [0.0; lanes]

// The tests pass less, to reach the hand-over.
const usual_patience = 16

// One client's search, for a goal that has a scheme. The goal fails wherever a rival ousts that.
data Search {
  plans: [Plan],
  entered: read Figures,
  standing: read Standing,
  goal: Goal,
  incumbent: Size,
}

inline fn Search.margin(self, rival: Size) -> Margin { @goal.margin(@incumbent, rival) }

// Returns the part of the grid's span in which the goal holds. The grid rules out most of it for
// most rivals.
pub simd fn in_turnover(
  plans: [Plan],
  entered: Figures,
  standing: Standing,
  grid: Grid,
  goal: Goal,
  patience_per_scheme: u8 = usual_patience,
) -> Span {
  proved require standing.is_for(plans, entered), grid.is_for(plans, entered, standing)
  proved require goal.holds_today(standing.today)

  // The goal holds at every rupee of it. `Switch.confirm` checks each end that's at a change.
  claim if are_exact(plans, entered) {
    every turnover in result.from..=result.to { goal.holds_at(standing, :turnover, turnover) }
  }

  proof outcomes.levels_rise(grid.turnovers, entered.turnover, grid.spread)
  var span = grid.span()

  // With no incumbent, any scheme that the client can use is a change.
  incumbent = goal.scheme(standing.today) else {
    if standing.ceilings.max() is some(opens) and opens >= span.from { span.from = opens + 1 }
    return span
  }

  search = Search { plans, entered, standing, goal, incumbent }
  taxes = grid.taxes_under(incumbent, plans, entered, standing)
  span.to = min(span.to, standing.ceilings[incumbent])
  var patience = patience_per_scheme * plans.size
  for rival in 0..plans.size {
    invariant patience < 0 or search.holds_off_first(rival, :turnover, span.from, span.to)

    search.narrow_turnover(grid, taxes, rival, edit span, edit patience)
  }

  if patience < 0 { search.settle(:turnover, edit span) }
  proof search.goal_holds(:turnover, span.from, span.to)
  span
}

// Returns true if the advice holds at every turnover in a stretch, which may be beyond the grid.
pub fn advice_holds_over(
  plans: [Plan],
  entered: Figures,
  standing: Standing,
  from: Figure,
  to: Figure,
) -> Bool {
  proved require standing.is_for(plans, entered)
  require from <= to <= 2 * entered.turnover

  claim if result and are_exact(plans, entered) {
    every turnover in from..=to { standing.advice_holds_at(:turnover, turnover) }
  }

  incumbent = standing.today.advice else return standing.ceilings.all(ceiling => ceiling < from)
  search = Search { plans, entered, standing, goal: :advice, incumbent }
  if standing.ceilings[incumbent] < to or search.first_of_any(:turnover, 1, from, to) is not none {
    return false
  }

  proof search.goal_holds(:turnover, from, to)
  true
}

// Narrows the span to just before wherever one rival first wins in each direction.
inline fn Search.narrow_turnover(
  self,
  grid: Grid,
  incumbent_taxes: Row,
  rival: Size,
  edit span: Span,
  edit patience: Int,
) {
  proved require @is_valid(), grid.is_for(@plans, @entered, @standing), rival < @plans.size
  proved require @are_incumbent_taxes(incumbent_taxes, grid), span.is_within(grid.span())
  claim span.is_within(old span), patience <= old patience
  claim patience < 0 or @holds_off(rival, :turnover, span.from, span.to)

  proof outcomes.levels_rise(grid.turnovers, @entered.turnover, grid.spread)
  ceiling = @standing.ceilings[rival]
  if (rival == @incumbent) | (ceiling < span.from) { return }

  to_match = if @is_trailing(rival) { no_tax } else { incumbent_taxes }
  doubts = doubtful_stretches(to_match, grid.least_taxes[rival], @margin(rival))
  doubts_below = doubts & u16((1 << steps_each_way) - 1)
  doubts_above = (doubts ^ doubts_below) & u16((1 << (level_count - 1)) - 1)

  rows = Rows {
    turnovers: grid.turnovers,
    incumbent: to_match,
    rival: grid.least_taxes[rival],
    is_exact: @standing.allowed[rival] == 0,
  }

  start = @entered.turnover
  falling = @duel(:turnover, -1, rival)
  proof {
    @grid_bounds_wins(grid, incumbent_taxes, falling, rival, to_match)
    falling.wins_are_in_doubt(
      grid.turnovers,
      to_match,
      rows.rival,
      doubts_below,
      0,
      steps_each_way,
      min(start, ceiling),
      span.from,
    )
  }

  if rows.first_win(falling, doubts_below, min(start, ceiling), span.from, edit patience)
      is some(found) {
    span.from = found + 1
  }

  highest = min(span.to, ceiling)
  rising = @duel(:turnover, 1, rival)
  proof {
    rising.wins_are_in_doubt(
      grid.turnovers,
      to_match,
      rows.rival,
      doubts_above,
      steps_each_way,
      level_count - 1,
      start,
      highest,
    )
  }

  if rows.first_win(rising, doubts_above, start, highest, edit patience) is some(found) {
    span.to = found - 1
  }
}

// A near copy that allows clearly less can only match the incumbent at no tax at all.
inline fn Search.is_trailing(self, rival: Size) -> Bool {
  @plans[rival].differs_only_in_deductions(@plans[@incumbent])
    & (@standing.allowed[@incumbent] - @standing.allowed[rival] >= @plans[rival].schedule.sure_rise)
}

data Rows { turnovers: read WholeRow, incumbent: read Row, rival: read Row, is_exact: Bool }

// Searches the doubtful stretches between the grid's levels, as far as they're from `from` to `to`.
inline fn Rows.first_win(
  self,
  duel: Duel,
  doubts: u16,
  from: Int,
  to: Int,
  edit patience: Int,
) -> Figure? {
  proved require duel.is_well_formed(), duel.can_search(from, to), are_in_order(@turnovers)
  proved require duel.is_bounded_by(@turnovers, @incumbent, @rival, level_count - 1)
  proved require duel.has_wins_only_in(@turnovers, doubts, from, to), are_between_levels(doubts)
  claim patience <= old patience, duel.has_searched(from, to, result, patience)

  var left = doubts
  while left != 0 {
    invariant patience <= old patience, are_between_levels(left)
    invariant patience < 0 or duel.has_wins_only_in(@turnovers, left, from, to)

    (lowest, highest) = (left.trailing_zeros(), left.bit_width() - 1)
    stretch = if duel.way > 0 { lowest } else { highest }
    spec before = left
    left ^= u16(1) << stretch
    proof ends_of_doubts(before, stretch)

    // Where both taxes are moving, it's quicker to divide all the doubtful stretches as one.
    bounds = Bounds(@incumbent, @rival, @is_exact, stretch)
    is_together = (left != 0) & (not bounds.is_incumbent_flat) & (not bounds.is_rival_flat)
    bottom = @turnovers[if is_together { lowest } else { stretch }]
    top = @turnovers[1 + if is_together { highest } else { stretch }]
    (start, end) = if duel.way > 0 {
      (max(bottom, from), min(top, to))
    } else {
      (min(top, from), max(bottom, to))
    }

    if is_together { return duel.first_win(start, end, edit patience) }
    proof duel.bounds_hold(bounds, @turnovers, @incumbent, @rival, stretch, start, end)
    found = duel.first_win_within(bounds, start, end, edit patience)
    proof if patience >= 0 {
      nearest_is_settled(duel, @turnovers, before, left, stretch, from, to, start, end, found)
    }

    if found is not none { return found }
  }

  none
}

// Fills in, for each deduction, the part of `every_amount` in which the goal holds.
pub simd fn in_deductions(
  plans: [Plan],
  entered: Figures,
  standing: Standing,
  goal: Goal,
  edit spans: [Span],
  patience_per_scheme: u8 = usual_patience,
) {
  require spans.size == entered.deductions.size
  proved require standing.is_for(plans, entered), goal.holds_today(standing.today)

  claim if are_exact(plans, entered) {
    every head, span in spans {
      every amount in span.from..=span.to { goal.holds_at(standing, :deduction(head), amount) }
    }
  }

  spans.fill(every_amount)
  incumbent = goal.scheme(standing.today) else return
  search = Search { plans, entered, standing, goal, incumbent }
  proof search.is_set_up()
  var patience = patience_per_scheme * plans.size
  for rival in 0..plans.size {
    invariant patience < 0 or every other in 0..rival { search.holds_off_above(other, spans) }

    search.as_deductions_rise(rival, edit spans, edit patience)
  }

  spec risen = patience
  for head in 0..spans.size {
    invariant are_in_range(spans), patience <= risen
    invariant patience < 0 or every done in 0..head {
      search.holds_off_first(
        plans.size,
        :deduction(done),
        spans[done].from,
        entered.deductions[done],
      )
    }

    search.as_deduction_falls(head, edit spans[head], edit patience)
  }

  if patience < 0 {
    for head in 0..spans.size {
      invariant are_in_range(spans), search.holds_off_all(spans, head)

      search.settle(:deduction(head), edit spans[head])
    }
  }

  prove every head, span in spans {
    every amount in span.from..=span.to {
      if are_exact(plans, entered) { goal.holds_at(standing, :deduction(head), amount) }
    }
  } by {
    search.goal_holds(:deduction(head), span.from, span.to)
  }
}

inline fn Search.as_deductions_rise(self, rival: Size, edit spans: [Span], edit patience: Int) {
  proved require @is_valid(),
    rival < @plans.size,
    spans.size == @entered.deductions.size,
    are_in_range(spans)
  claim patience <= old patience, are_narrower(spans, old spans)
  claim patience < 0 or @holds_off_above(rival, spans)

  incumbent_tax = @standing.today.taxes[@incumbent] else panic("the incumbent is eligible")
  to_beat = incumbent_tax - @margin(rival)
  is_open = @entered.turnover <= @standing.ceilings[rival]
  if rival == @incumbent or not is_open or to_beat < 0 or not @plans[rival].has_deductions {
    prove every head, claimed in @entered.deductions {
      every amount in claimed..=max_entered { not @is_ousted(rival, :deduction(head), amount) }
    } by {
      @win_needs_more(rival, head, amount)
    }

    return
  }

  // The incumbent's tax can only fall, so the rival needs at least this much more.
  most = @plans[rival].schedule.most_net(to_beat)
  needed = @standing.nets[rival] - most
  proof @needs_that_much(rival, to_beat, most)
  for head in 0..spans.size {
    @as_deduction_rises(rival, head, needed, edit spans[head], edit patience)
  }
}

// The rival can't win until it's allowed `needed` more.
inline fn Search.as_deduction_rises(
  self,
  rival: Size,
  head: Size,
  needed: Int,
  edit span: Span,
  edit patience: Int,
) {
  proved require @is_valid(), @is_in_play(rival, :deduction(head)), @needs(rival, needed)
  proved require span.is_within(every_amount)
  claim patience <= old patience, span.is_within(old span)
  claim patience < 0 or @holds_off(rival, :deduction(head), @entered.deductions[head], span.to)

  claimed = @entered.deductions[head]
  cap = @plans[rival].caps[head]
  (from, to) = (claimed + needed, min(cap, span.to))
  if from > to { return }
  found: Figure? = if claimed >= @plans[@incumbent].caps[head] {
    from
  } else {
    @duel(:deduction(head), 1, rival).first_win(from, to, edit patience)
  }

  if found is some(amount) { span.to = amount - 1 }
  prove every amount in cap + 1..=max_entered {
    if @is_ousted(rival, :deduction(head), amount) { @is_ousted(rival, :deduction(head), cap) }
  } by {
    @more_than_the_cap_adds_nothing(rival, head, amount)
  }
}

inline fn Search.as_deduction_falls(self, head: Size, edit span: Span, edit patience: Int) {
  proved require @is_valid(), head < @entered.deductions.size, span.from >= 0
  claim patience <= old patience, span.to == old span.to, span.from >= 0
  claim patience < 0
    or @holds_off_first(@plans.size, :deduction(head), span.from, @entered.deductions[head])

  claimed = @entered.deductions[head]
  counted = min(claimed, @plans[@incumbent].caps[head])
  prove every rival in 0..@plans.size {
    every amount in 0..=claimed {
      if @is_ousted(rival, :deduction(head), amount) {
        amount < counted and @tax_today(rival) + @margin(rival) <= @tax_without(head)
      }
    }
  } by {
    @win_needs_less(rival, head, amount)
  }

  if counted == 0 { return }

  // A rival's tax can only rise, so it has to be low enough already for the incumbent to reach.
  most_tax = @plans[@incumbent].schedule.payable(@standing.nets[@incumbent] + counted)
  for rival, due in @standing.today.taxes {
    invariant span.from >= 0
    invariant patience < 0 or @holds_off_first(rival, :deduction(head), span.from, claimed)

    proof @is_set_up_for(rival)
    rival_tax = due else continue
    if rival == @incumbent or rival_tax + @margin(rival) > most_tax { continue }
    duel = @duel(:deduction(head), -1, rival)
    if duel.first_win(counted - 1, span.from, edit patience) is some(found) {
      span.from = found + 1
    }
  }
}

// Narrows the span to any changes that are nearer, however little the search so far can be trusted.
fn Search.settle(self, lever: Lever, edit span: Span) {
  proved require @is_valid(), @can_move_to(lever, span.from, span.to)
  claim span.is_within(old span)
  claim @holds_off_first(@plans.size, lever, span.from, span.to)

  if @abreast(lever, -1, span.from) is some(found) { span.from = found + 1 }
  if @abreast(lever, 1, span.to) is some(found) { span.to = found - 1 }
}

// Tries every rival on a stretch before going on to the next, which is twice as long.
fn Search.abreast(self, lever: Lever, way: Way, end: Int) -> Figure? {
  spec now = @value_of(lever)
  proved require @is_valid(),
    if way > 0 { @can_move_to(lever, now, end) } else { @can_move_to(lever, end, now) }
  claim @holds_off_along(@plans.size, lever, way, now, end, result)

  var from: Int = @entered.value_of(lever), reach = 200
  while (end - from) * way >= 0 {
    invariant reach > 0,
      (from - now) * way >= 0,
      @holds_off_along(@plans.size, lever, way, now, from - way, none)

    to = from + way * min(reach, (end - from).abs())
    if @first_of_any(lever, way, from, to) is some(found) { return found }
    (from, reach) = (to + way, 2 * reach)
  }

  none
}

// Returns the first value in a stretch at which any rival wins.
fn Search.first_of_any(self, lever: Lever, way: Way, from: Int, end: Int) -> Figure? {
  proved require @is_valid(),
    (end - from) * way >= 0,
    @can_move_to(lever, min(from, end), max(from, end))
  claim @holds_off_along(@plans.size, lever, way, from, end, result)

  var first: Figure? = none
  for rival, ceiling in @standing.ceilings {
    invariant @holds_off_along(rival, lever, way, from, end, first)

    limit = if lever is :turnover {
      ceiling
    } else if ceiling >= @entered.turnover {
      max_entered
    } else {
      closed
    }

    if rival == @incumbent or limit < 0 { continue }
    to = if first is some(found) { found - way } else { end }
    (start, stop) = if way > 0 { (from, min(to, limit)) } else { (min(from, limit), to) }
    var patience = Int.max_value()
    if @duel(lever, way, rival).first_win(start, stop, edit patience) is some(found) {
      first = found
    }

    if patience < 0 { panic("no range takes that many divisions") }
  }

  first
}

inline fn Search.duel(self, lever: Lever, way: Way, rival: Size) -> Duel {
  proved require @is_valid(), @is_in_play(rival, lever)
  claim @is_duel(result, rival), result.lever == lever, result.way == way
  claim every value: Int {
    if @is_ousted(rival, lever, value) { result.is_lost_at(value) }
  }

  duel = Duel {
    entered: @entered,
    lever,
    way,
    incumbent: @side(lever, @incumbent),
    rival: @side(lever, rival),
    margin: @margin(rival),
    has_exact_lanes: proof_only(are_exact(@plans, @entered)),
  }

  proof {
    @is_set_up_for(rival)
    @side_is_right(duel, duel.incumbent, @incumbent)
    @side_is_right(duel, duel.rival, rival)
  }

  duel
}

inline fn Search.side(self, lever: Lever, scheme: Size) -> Side {
  claim identical(result.plan, @plans[scheme]), result.rest == @rest(lever, scheme)

  rest = match lever {
    :turnover => @entered.other_income - @standing.allowed[scheme]
    :deduction(head) =>
      @standing.nets[scheme] + min(@entered.deductions[head], @plans[scheme].caps[head])
  }

  Side { plan: @plans[scheme], rest }
}
