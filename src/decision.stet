// Whether a client should change scheme, and what it means for that decision to stand.
import ./advice { Comparison }
import ./figures { Lever }
import ./formula
import ./money { Entered, Figure }
import ./schemes { is_eligible }
import ./standing { Standing }

pub table Action | label: Str {
  no_scheme      | "no scheme"
  choose         | "choose"
  must_change    | "must change"
  change         | "change"
  keep           | "keep"
}

pub data Decision {
  action: Action,
  scheme: Size?,   // the one that the client is on afterwards
  worth: Entered,  // the largest saving that isn't worth changing for
}

pub fn decide(today: Comparison, present: Size?, worth: Entered) -> Decision {
  require if present is some(scheme) { scheme < today.taxes.size }

  claim result.is_for(today, present, worth)

  // Nobody is left on a scheme that they can't use, or that costs over `worth` more than another.
  claim result.is_sound_among(today.taxes)

  action: Action = if today.advice is none {
    :no_scheme
  } else if present is some(scheme) {
    match today.saving_from(scheme) {
      none => :must_change
      some(saving) => if saving > worth { :change } else { :keep }
    }
  } else {
    :choose
  }

  Decision { action, scheme: if action is :keep { present } else { today.advice }, worth }
}

pub spec fn Decision.is_for(self, today: Comparison, present: Size?, worth: Int) -> Bool {
  @worth == worth
    and @action == action_for(today.taxes, present, worth)
    and @scheme == if @action is :keep { present } else { today.advice }
}

spec fn action_for(taxes: [Int?], present: Size?, worth: Int) -> Action {
  if every tax in taxes { tax is none } { return :no_scheme }
  scheme = present else return :choose
  some(some(due)) = taxes.get(scheme) else return :must_change
  if any tax in taxes { tax is some(other) and due - other > worth } { :change } else { :keep }
}

pub spec fn Decision.is_sound_among(self, taxes: [Int?]) -> Bool {
  scheme = @scheme else return every tax in taxes { tax is none }
  scheme < taxes.size and taxes[scheme] is some(due) and every tax in taxes {
    if tax is some(other) { due - other <= @worth }
  }
}

// Returns true if the decision stands at the figures that were compared.
pub inline fn Decision.stands_in(self, there: Comparison) -> Bool {
  claim result == @is_sound_among(there.taxes)

  scheme = @scheme else return there.advice is none
  there.saving_from(scheme) is some(saving) and saving <= @worth
}

// Says that with one figure moved to `value`, the client can use the decision's scheme, and none
// that they can use saves more than `worth` against it. If it has no scheme, none has opened.
pub spec fn Decision.stands_at(self, standing: Standing, lever: Lever, value: Int) -> Bool {
  (all, client) = (standing.schemes, standing.client)
  turnover = if lever is :turnover { value } else { client.figures.turnover }
  held = @scheme else return every scheme in all { not is_eligible(scheme, client, turnover) }

  held < all.size and is_eligible(all[held], client, turnover) and every i, scheme in all {
    saving = standing.tax_moved(held, lever, value) - standing.tax_moved(i, lever, value)
    if is_eligible(scheme, client, turnover) { saving <= @worth }
  }
}

// So a comparison that's made there, such as the plain one, shows whether it stands.
pub proof fn Decision.is_judged_by(
  self,
  standing: Standing,
  lever: Lever,
  value: Figure,
  there: Comparison,
) {
  spec (all, entered) = (standing.schemes, standing.client.figures)

  require entered.can_move(lever, value)
  require there.is_on(all, standing.client, entered.moved(lever, value))
  require every i, scheme in all {
    if there.taxes[i] is not none { scheme.rules.caps.size == entered.deductions.size }
  }

  claim @is_sound_among(there.taxes) == @stands_at(standing, lever, value)

  prove every i, scheme in all {
    if there.taxes[i] is some(tax) { tax == standing.tax_moved(i, lever, value) }
  } by {
    formula.net_moved_is_net_income(scheme.rules, entered, lever, value)
  }
}
