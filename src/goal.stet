// What a search follows as a figure moves: the report's advice, or the summary's decision.
import ./advice { Comparison }
import ./decision { Decision }
import ./figures { Lever }
import ./money { max_entered }
import ./standing { Standing }

pub type Goal = advice | decision(Decision)

// How much less a rival has to cost, to win.
pub type Margin = Int where 0 <= it <= max_entered + 1

// Returns the incumbent: the advised scheme, or the one that the decision leaves the client on.
pub inline fn Goal.scheme(self, today: Comparison) -> Size? {
  match self {
    :advice => today.advice
    :decision(decision) => decision.scheme
  }
}

// A tie takes the advice to a rival that's listed first, but it never ends a decision.
pub inline fn Goal.margin(self, incumbent: Size, rival: Size) -> Margin {
  match self {
    :advice => Int(rival > incumbent)
    :decision(decision) => decision.worth + 1
  }
}

// Returns true if it still holds at other figures, given the comparison there.
pub inline fn Goal.holds_in(self, today: Comparison, there: Comparison) -> Bool {
  match self {
    :advice => there.advice == today.advice
    :decision(decision) => decision.stands_in(there)
  }
}

pub spec fn Goal.holds_today(self, today: Comparison) -> Bool {
  if self is :decision(decision) { decision.is_sound_among(today.taxes) }
}

pub spec fn Goal.holds_at(self, standing: Standing, lever: Lever, value: Int) -> Bool {
  match self {
    :advice => standing.advice_holds_at(lever, value)
    :decision(decision) => decision.stands_at(standing, lever, value)
  }
}
