// A range of one figure, such as how far it can move, and how that's put in round figures.
import ./money { max_entered }

// The ends are shown as multiples of this.
pub type Unit = Int where 1 <= it <= max_entered

// Both ends are included.
pub data Span { from: Int, to: Int }

// A deduction is searched over all of these.
pub const every_amount = Span { from: 0, to: max_entered }

// A figure rises or falls.
pub type Way = Int where it == 1 or it == -1

pub inline fn Span.has(self, amount: Int) -> Bool { @from <= amount <= @to }

pub spec fn Span.is_within(self, wider: Span) -> Bool { wider.from <= @from and @to <= wider.to }

pub inline fn Span.end(self, way: Way) -> Int {
  if way > 0 { @to } else { @from }
}

// A search narrows the span that it's given to the last rupee before a change. So an end that has
// moved has a change one rupee beyond it, and any other is only where the search stopped.
pub inline fn Span.ends_at_change(self, way: Way, searched: Span) -> Bool {
  @end(way) != searched.end(way)
}

// Returns the nearest multiple of the unit. A half goes up.
pub inline fn nearest(amount: Int, unit: Unit) -> Int {
  claim result.floor_mod(unit) == 0, -unit < 2 * (result - amount) <= unit

  (amount + unit / 2).floor_div(unit) * unit
}

// Moves each end to the nearest multiple. If that's outside the span, where the advice may not
// hold, it takes the next one toward `now`. An end that would pass `now` stays exact.
pub inline fn Span.rounded(self, now: Int, unit: Unit) -> Span {
  require @has(now)

  // A client is never told that a figure can move further than it can.
  claim @from <= result.from <= result.to <= @to

  // Nor does the advice ever look wrong today.
  claim result.from <= now <= result.to

  claim if @from <= nearest(@from, unit) <= now { result.from == nearest(@from, unit) }
  claim if now <= nearest(@to, unit) <= @to { result.to == nearest(@to, unit) }
  claim if nearest(@from, unit) > now { result.from == @from }
  claim if nearest(@to, unit) < now { result.to == @to }
  claim result.from - @from < unit, @to - result.to < unit

  if unit == 1 { return self }
  var from = nearest(@from, unit), to = nearest(@to, unit)
  if from < @from { from += unit }
  if to > @to { to -= unit }
  Span { from: if from <= now { from } else { @from }, to: if now <= to { to } else { @to } }
}
