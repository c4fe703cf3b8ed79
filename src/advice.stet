// Choosing a scheme. Only this module can fill in a Comparison.
import ./clients { Client }
import ./figures { Figures }
import ./formula
import ./money { Figure }
import ./schemes { Scheme, is_eligible }
import ./tax

pub type Comparison {
  pub readonly taxes: List<Int?>,  // for each scheme, or none if the client can't use it
  pub readonly advice: Size?,      // the position of the scheme to use
}
  claim is_first_cheapest(@taxes, @advice)

pub Comparison is Equal

pub fn Comparison.new(scheme_count: Size) -> Comparison {
  Comparison { taxes: List.filled(scheme_count, none), advice: none }
}

// Does what `compare` does, in place, given each scheme's ceiling for the client. It only asks for
// the tax under the schemes that they can use.
pub inline fn Comparison.redo(
  edit self,
  ceilings: [Int],
  turnover: Figure,
  payable: fn(Size) -> Int,
) {
  require ceilings.size == @taxes.size

  claim @taxes.size == ceilings.size
  claim every i, ceiling in ceilings {
    if turnover <= ceiling { @taxes[i] == payable(i) } else { @taxes[i] is none }
  }

  var best = -1, lowest = Int.max_value()
  for i, ceiling in ceilings {
    // It's the choice among those seen so far.
    invariant is_first_cheapest(@taxes[..i], Size.of(best))
    invariant if best < 0 { lowest == Int.max_value() } else { @taxes[best] == lowest }

    if turnover > ceiling {
      @taxes[i] = none
      continue
    }

    amount = payable(i)
    @taxes[i] = amount
    best = if (best < 0) | (amount < lowest) { i } else { best }
    lowest = min(lowest, amount)
  }

  @advice = Size.of(best)
}

// Returns the advised scheme and its tax.
pub inline fn Comparison.best(self) -> (Size, Int)? {
  scheme = try @advice
  (scheme, @taxes[scheme] else panic("the advised scheme is eligible"))
}

// Returns what it saves to leave a scheme for the advised one, or none if the client can't use it.
pub inline fn Comparison.saving_from(self, scheme: Size) -> Int? {
  require scheme < @taxes.size

  claim (result is none) == (@taxes[scheme] is none)

  // It's the most that any change would save.
  claim if result is some(saving) and @taxes[scheme] is some(due) {
    saving >= 0 and @advice is some(best) and @taxes[best] == due - saving and every tax in @taxes {
      if tax is some(other) { due - other <= saving }
    }
  }

  due = try @taxes[scheme]
  (_, lowest) = @best() else panic("the client can use a scheme")
  due - lowest
}

// `payable` has the tax under each scheme. It's ignored where the client isn't eligible.
pub fn compare(schemes: [Scheme], client: Client, turnover: Figure, payable: [Int]) -> Comparison {
  require payable.size == schemes.size

  claim result.taxes.size == schemes.size
  claim every i, scheme in schemes {
    if is_eligible(scheme, client, turnover) {
      result.taxes[i] == payable[i]
    } else {
      result.taxes[i] is none
    }
  }

  // There's advice whenever the client can use any scheme, and it's a scheme that they can use.
  claim match result.advice {
    some(best) => best < schemes.size and is_eligible(schemes[best], client, turnover)
    none => every scheme in schemes { not is_eligible(scheme, client, turnover) }
  }

  // No scheme that they can use costs less, and none that's listed earlier costs the same.
  claim if result.advice is some(best) {
    every i, scheme in schemes {
      if is_eligible(scheme, client, turnover) {
        payable[best] < payable[i] or (payable[best] == payable[i] and best <= i)
      }
    }
  }

  taxes: List<Int?> = List.filled_by(schemes.size, i => {
    if schemes[i].refusal(client, turnover) is none { some(payable[i]) } else { none }
  })

  Comparison { advice: first_cheapest(taxes), taxes }
}

spec fn is_first_cheapest(taxes: [Int?], choice: Size?) -> Bool {
  best = choice else return every tax in taxes { tax is none }
  best < taxes.size and taxes[best] is some(lowest) and every i, tax in taxes {
    if tax is some(amount) { lowest < amount or (lowest == amount and best <= i) }
  }
}

fn first_cheapest(taxes: [Int?]) -> Size? {
  claim is_first_cheapest(taxes, result)

  var best: Size? = none, lowest = 0
  for i, tax in taxes {
    invariant is_first_cheapest(taxes[..i], best)  // It's the choice among those seen so far.
    invariant if best is some(at) { taxes[at] == lowest }

    if tax is some(amount) and (best is none or amount < lowest) { (best, lowest) = (i, amount) }
  }

  best
}

// Says that there's a tax under just the schemes that the client can use, and that it's the
// formula's, on these figures.
pub spec fn Comparison.is_on(self, schemes: [Scheme], client: Client, figures: Figures) -> Bool {
  @taxes.size == schemes.size and every i, scheme in schemes {
    if is_eligible(scheme, client, figures.turnover) {
      @taxes[i] == formula.tax_on(scheme.rules, figures)
    } else {
      @taxes[i] is none
    }
  }
}

// Compares the schemes by the plain calculation, on the client's figures or an outcome of them.
pub fn compare_plainly(schemes: [Scheme], client: Client, figures: Figures) -> Comparison {
  claim result.is_on(schemes, client, figures)

  payable = schemes.map(scheme => tax.work_out(scheme.rules, figures).payable)
  compare(schemes, client, figures.turnover, payable)
}
