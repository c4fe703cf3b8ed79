import sim
import ./money { max_entered }
import ./samples { any_amount, any_client, any_schemes }

test "each client's standing is the plain one, whoever came before" (_seed: u32) {
  most = sim.one_of([60, 5000, 30_000_000, max_entered])
  all = any_schemes(most)
  plans = plan.for_schemes(all)
  var standing = Standing(all.size), moved = Comparison(all.size)
  for _ in 0..3 {
    client = any_client(most)
    entered = client.figures
    standing.assess(all, plans, client)
    expect standing.today == advice.compare_plainly(all, client, entered)
    expect standing.assessments.size == standing.today.taxes.count(due => due is not none)
    for assessment in standing.assessments {
      expect assessment.working == tax.work_out(all[assessment.scheme].rules, entered)
    }

    for lever in [Lever.turnover, :deduction(0), :deduction(1)] {
      value = any_amount(if lever is :turnover { 2 * entered.turnover } else { most })
      standing.compare_moved(plans, entered, lever, value, edit moved)
      expect moved == advice.compare_plainly(all, client, entered.moved(lever, value))
    }
  }
}
