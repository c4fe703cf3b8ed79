// None stands for a scheme that the client can't use.
fn comparison_of(taxes: [Int?]) -> Comparison {
  var comparison = Comparison(taxes.size)
  ceilings = taxes.map(tax => if tax is none { schemes.closed } else { 0 })
  comparison.redo(ceilings, 0, scheme => taxes[scheme] else panic("it's open"))
  comparison
}

fn decided(taxes: [Int?], present: Size?, worth: Entered) -> (Action, Size?) {
  decision = decide(comparison_of(taxes), present, worth)
  (decision.action, decision.scheme)
}

test "the action is the first that applies" {
  expect decided([none, none], each(none, some(0)), 0) == (:no_scheme, none)
  expect decided([90, 80, 80], none, 1000) == (:choose, some(1))
  expect decided([none, 80, 80], 0, 1000) == (:must_change, some(1))
  expect decided([90, 85, 80], 0, 9) == (:change, some(2))
  expect decided([90, 85, 80], 0, 10) == (:keep, some(0))
  expect decided([80, 80], 1, 0) == (:keep, some(1))
}

test "a decision stands until its scheme closes, or another saves more than it's worth" {
  kept = Decision { action: :keep, scheme: 1, worth: 10 }
  expect kept.stands_in(comparison_of([80, 90, none]))
  expect not kept.stands_in(comparison_of([80, 90, 79]))
  expect not kept.stands_in(comparison_of([80, none, 80]))
  expect Decision { ..kept, worth: 0 }.stands_in(comparison_of([80, 80, 80]))
}

test "having no scheme stands until one opens" {
  without = Decision { action: :no_scheme, scheme: none, worth: 10 }
  expect without.stands_in(comparison_of([none, none]))
  expect not without.stands_in(comparison_of([none, 0]))
}
