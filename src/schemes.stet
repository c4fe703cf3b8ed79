// Schemes, and who may use them.
import ./clients { Client, Tag }
import ./money { Entered, Figure, Rate, full_rate, max_figure }
import ./rules { Rules }

// A limit is open to the clients who take no more than that share of their turnover in cash.
pub data TurnoverLimit { up_to: Entered, max_cash_share: Rate = full_rate }

pub fn TurnoverLimit.has_cash_condition(self) -> Bool { @max_cash_share < full_rate }

pub data Scheme {
  name: Text,
  requires: List<Tag> = [],
  excludes: List<Tag> = [],
  turnover_limits: List<TurnoverLimit> = [],  // A client has to meet one, if there are any.
  rules: Rules = Rules {},
}

// All that a schemes file says.
pub data Rulebook { tags: List<Text> = [], deductions: List<Text> = [], schemes: List<Scheme> = [] }

pub type Refusal = lacks_tag(Tag) | has_tag(Tag) | too_much_cash | turnover_above(Figure)

// The turnover may be that of a year-end outcome. The share of cash is always the one that was
// entered, so that rounding it to a rupee can't make a scheme come and go.
pub spec fn is_eligible(scheme: Scheme, client: Client, turnover: Int) -> Bool {
  entered = client.figures
  has_the_tags = every tag in scheme.requires { client.tags.has(tag) }
  is_excluded = any tag in scheme.excludes { client.tags.has(tag) }
  meets_a_limit = any limit in scheme.turnover_limits {
    turnover <= limit.up_to
      and entered.cash_receipts * 10_000 <= entered.turnover * limit.max_cash_share
  }

  has_the_tags and not is_excluded and (scheme.turnover_limits.size == 0 or meets_a_limit)
}

pub spec fn Rulebook.has_no_clash(self) -> Bool {
  every scheme in @schemes {
    every tag in scheme.requires { not scheme.excludes.has(tag) }
  }
}

// Nothing else can close a scheme to everyone: it's open to a new shop with the tags it asks for.
pub proof fn someone_can_use(book: Rulebook, scheme: Scheme, client: Client) {
  require book.has_no_clash(), book.schemes.has(scheme)
  require client.tags == scheme.requires, client.figures.turnover == 0

  claim is_eligible(scheme, client, client.figures.turnover)
}

// Returns why the client can't use this scheme, or none if they can.
pub fn Scheme.refusal(self, client: Client, turnover: Figure) -> Refusal? {
  claim (result is none) == is_eligible(self, client, turnover)

  if @requires.first_where(tag => not client.tags.has(tag)) is some(missing) {
    return :lacks_tag(missing)
  }

  if @excludes.first_where(tag => client.tags.has(tag)) is some(found) { return :has_tag(found) }
  limit = @turnover_limit(client) else return :too_much_cash
  if turnover > limit { :turnover_above(limit) } else { none }
}

// This is below any turnover.
pub const closed = -1

// Returns the highest turnover at which the client can use this scheme, or `closed`.
pub fn Scheme.ceiling(self, client: Client) -> Int {
  claim every turnover: Figure { is_eligible(self, client, turnover) == (turnover <= result) }

  if @refusal(client, 0) is not none { closed } else { @turnover_limit(client) else closed }
}

// Returns the highest limit that's open to the client.
pub inline fn Scheme.turnover_limit(self, client: Client) -> Figure? {
  if @turnover_limits.is_empty() { return max_figure }
  entered = client.figures
  var highest = closed
  for limit in @turnover_limits {
    is_open = entered.cash_receipts * full_rate <= entered.turnover * limit.max_cash_share
    highest = max(highest, if is_open { limit.up_to } else { closed })
  }

  Figure.of(highest)
}
