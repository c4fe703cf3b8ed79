// Tests all of a scheme's tags at once, with a bit for each. Only the first 64 tags have bits, so a
// scheme that names a later one is judged as schemes.stet does it.
import ./clients { Client, Tag }
import ./money { Figure }
import ./schemes { Refusal, Scheme, closed, is_eligible }

const bit_count = 64

spec fn has_bit(bits: u64, tag: Int) -> Bool { 0 <= tag < bit_count and (bits >> tag) & 1 == 1 }

pub spec fn are_bits_of(bits: u64, tags: [Tag]) -> Bool {
  every tag in 0..bit_count { has_bit(bits, tag) == tags.has(tag) }
}

pub inline fn tag_bits(tags: [Tag]) -> u64 {
  claim are_bits_of(result, tags)

  var bits: u64 = 0
  for tag in tags { bits |= u64(tag < bit_count) << (tag % bit_count) }
  bits
}

pub type Gate { requires: u64, excludes: u64, has_every_tag: Bool }

pub spec fn Gate.is_for(self, scheme: Scheme) -> Bool {
  are_bits_of(@requires, scheme.requires)
    and are_bits_of(@excludes, scheme.excludes)
    and if @has_every_tag {
      every tag in scheme.requires { tag < bit_count }
        and every tag in scheme.excludes { tag < bit_count }
    }
}

pub fn Gate.new(scheme: Scheme) -> Gate {
  claim result.is_for(scheme)

  Gate {
    requires: tag_bits(scheme.requires),
    excludes: tag_bits(scheme.excludes),
    has_every_tag: scheme.requires.all(tag => tag < bit_count)
      and scheme.excludes.all(tag => tag < bit_count),
  }
}

// Does what `scheme.ceiling` does, given the bits of the client's tags.
pub inline fn Gate.ceiling(self, scheme: Scheme, client: Client, bits: u64) -> Int {
  claim if @is_for(scheme) and are_bits_of(bits, client.tags) {
    every turnover: Figure {
      is_eligible(scheme, client, turnover) == (turnover <= result)
    }
  }

  if not @has_every_tag { return scheme.ceiling(client) }
  if ((@requires & ~bits) | (@excludes & bits)) != 0 { return closed }
  scheme.turnover_limit(client) else closed
}

// Returns why a client can't use the scheme, given that their turnover is above its ceiling.
pub inline fn Gate.refusal(
  self,
  scheme: Scheme,
  client: Client,
  bits: u64,
  ceiling: Int,
) -> Refusal {
  if ceiling != closed { return :turnover_above(ceiling) }

  // If several tags are at fault, the reason is the one that the scheme lists first.
  lacking = @requires & ~bits
  at_fault = if lacking != 0 { lacking } else { @excludes & bits }
  if @has_every_tag and at_fault.is_power_of_two() {
    tag = at_fault.trailing_zeros()
    return if lacking != 0 { :lacks_tag(tag) } else { :has_tag(tag) }
  }

  scheme.refusal(client, client.figures.turnover) else panic("the scheme is closed")
}
