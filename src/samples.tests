// Rules that several modules' tests share.
import ./money { Rounding }
import ./rules { Rebate, Roundings, Rules, Step }

pub const lakh = 100_000

// India's new regime for 2025-26, whose worked examples are widely published.
pub fn new_regime() -> Rules {
  Rules {
    bands: List.filled_by(6, i => Step { above: 4 * lakh * (i + 1), rate: 500 * (i + 1) }),
    rebate: Rebate { amount: 60_000, income_limit: 12 * lakh, has_relief: true },
    surcharges: [
      Step { above: 50 * lakh, rate: 1000 },
      Step { above: 100 * lakh, rate: 1500 },
      Step { above: 200 * lakh, rate: 2500 },
    ],
    has_surcharge_relief: true,
    cess: 400,
    round: Roundings { income: Rounding { unit: 10 }, payable: Rounding { unit: 10 } },
  }
}
