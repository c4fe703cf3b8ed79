import sim
import ./figures { Figures }
import ./schemes { TurnoverLimit }

fn any_tags(most: Int) -> List<Tag> {
  List.filled_by(Sim.below(most + 1), _ => sim.one_of([0, 0, 1, 1, 2, 63, 64, 65]))
}

test "the gate judges as the scheme does, even with tags that have no bit" (_seed: u32) {
  for _ in 0..30 {
    scheme = Scheme {
      name: "Any",
      requires: any_tags(2),
      excludes: any_tags(2),
      turnover_limits: List.filled_by(Sim.below(3), _ => {
        TurnoverLimit { up_to: 9 + Sim.below(3), max_cash_share: sim.one_of([5000, 10_000]) }
      }),
    }

    figures = Figures { turnover: 10, cash_receipts: 4 + Sim.below(3) }
    client = Client { name: "Any", tags: any_tags(4), figures }
    bits = tag_bits(client.tags)
    ceiling = Gate(scheme).ceiling(scheme, client, bits)
    expect ceiling == scheme.ceiling(client)
    if scheme.refusal(client, 10) is some(refusal) {
      expect Gate(scheme).refusal(scheme, client, bits, ceiling) == refusal
    }
  }
}
