// Lemmas about what a year of cover costs.
part of rates

// The code leaves a missing factor out of both the product and the scale, which can't alter the
// cent.
proof fn rounds_alike(cents: Int, charges: Int, product: Int, scale: Int, unscaled: Int) {
  require scale > 0 and unscaled > 0 and charges >= 0 and product >= 0
  require -scale < 2 * (cents * scale - charges * product) <= scale
  claim cents >= 0
  claim cents == (2 * charges * (product * unscaled) + scale * unscaled) / (2 * (scale * unscaled))
}

// The order in which a policy gained its fields makes no difference.
pub proof fn cost_ignores_order(rates: Rates, first: Fields, second: Fields) {
  require first == second
  claim rates.cost(first) == rates.cost(second)

  permutation_of_equal_maps(first, second)
  factors_ignore_order(rates, first.entry_list(), second.entry_list())
}

proof fn factors_ignore_order(rates: Rates, first: [Entry], second: [Entry]) {
  require is_permutation(first, second)
  claim rates.factors(first) == rates.factors(second)

  if first.last() is some(last) {
    if second.find_where(entry => identical(entry, last)) is some(at) {
      factor_comes_out(rates, second, at)
      factors_ignore_order(rates, first[..first.size - 1], second.without(at))
    }
  }
}

proof fn factor_comes_out(rates: Rates, entries: [Entry], at: Int) {
  require 0 <= at < entries.size
  claim rates.factors(entries) == rates.factors(entries.without(at)) * rates.factor(entries[at])

  if at < entries.size - 1 { factor_comes_out(rates, entries[..entries.size - 1], at) }
}
