// Works out annual premiums, as a policy's fields and the rates that apply to them change.
import big { Integer }
import ./change { Day, Edit, Edits, Fields }
import ./money { Annual }
import ./policy { edited }
import ./rate_rows { Row, unit_factor }
import ./rates { FieldValue, RateTable, Rates, Unpriced, gains_no_row }

part proofs/tally

// A policy's fields, with running totals of their rates. So pricing a change takes time for the
// fields that it alters, and not for all those that the policy has.
pub type Tally { pub readonly fields: Fields, totals: Totals }

// `product / scale` is the product of the factors, apart from those that are 0, which are counted
// so that they can be taken out again. A factor of 1 is left out, to keep the numbers small.
type Totals { charges: Integer, product: Integer, scale: Integer, zeros: Int }

// Whether each field has a rate, and the totals are those of the fields' rates.
pub spec fn Tally.is_right(self, rates: Rates) -> Bool {
  (every field, value in @fields { rates.has_rate(field, value) })
    and @totals.are_of(@fields.entry_list(), rates)
}

spec fn Totals.are_of(self, entries: [FieldValue], rates: Rates) -> Bool {
  @charges.value() == entries.sum(entry => rates.cents(entry))
    and @product.value() == weights(rates, entries)
    and @scale.value() == 10_000.power(entries.count(entry => is_weighted(rates, entry)))
    and @zeros == entries.count(entry => rates.factor(entry) == 0)
}

spec fn is_weighted(rates: Rates, entry: FieldValue) -> Bool {
  rates.factor(entry) is not 0 | 10_000
}

spec fn weight(rates: Rates, entry: FieldValue) -> Int {
  if is_weighted(rates, entry) { rates.factor(entry) } else { 1 }
}

spec fn weights(rates: Rates, entries: [FieldValue]) -> Int {
  claim result >= 1

  last = entries.last() else return 1
  weights(rates, entries[..entries.size - 1]) * weight(rates, last)
}

pub fn Tally.new() -> Tally {
  claim result.fields.is_empty()
  claim every rates: Rates { result.is_right(rates) }

  one = Integer.from_int(1)
  totals = Totals { charges: Integer.from_int(0), product: one, scale: one, zeros: 0 }
  Tally { fields: Fields(), totals }
}

// Moves the totals from one day's rates to a later day's.
pub fn Tally.reprice(edit self, rate_table: RateTable, from: Day, to: Day) {
  proved require from <= to and @is_right(rate_table.as_of(from))
  claim if succeeds {
    @is_right(rate_table.as_of(to))
      and every field: Text { @fields.get(field) == (old @fields).get(field) }
  }

  claim if fails reason {
    reason is :no_rate(field, value)
      and (old @fields).get(field) == value
      and not rate_table.as_of(to).has_rate(field, value)
  }

  // Both paths give the same totals, and this takes the one with the shorter list to go through.
  var stale = Fields()
  newer = rate_table.rows_between(from, to)
  if newer.size < @fields.size {
    // Only the fields that have gained a row come out, or a fleet's renewals would take minutes.
    for at, row in newer {
      invariant @is_right(rate_table.as_of(from))
      invariant every done in newer[..at] { not @fields.has(done.field) }
      invariant every field: Text {
        (old @fields).get(field) == (@fields.get(field) else stale.get(field))
          and not (@fields.has(field) and stale.has(field))
      }

      stale[row.field] = @fields.get(row.field) else continue
      @remove(row.field, rate_table.as_of(from))
    }

    proof other_fields_keep_their_rates(self, rate_table, from, to)
  } else {
    // All of them come out, or each small policy would go through a large table's new rows.
    stale = replace(edit self, Tally.new()).fields
  }

  for field, value in stale {
    invariant @is_right(rate_table.as_of(to))
    invariant every other: Text {
      @fields.get(other) == if _rest.has(other) { none } else { (old @fields).get(other) }
    }

    @add(field, value, rate_table.as_of(to))
  }
}

// Fails if the table has no rate for a new value.
pub fn Tally.apply(edit self, edits: Edits, rates: Rates) {
  proved require @is_right(rates)
  claim @is_right(rates)
  claim if succeeds {
    every field: Text {
      @fields.get(field)
        == if edits.get(field) is some(made) { edited(made) } else { (old @fields).get(field) }
    }
  }

  claim if fails reason {
    reason is :no_rate(field, value)
      and edits.get(field) == Edit.set(value)
      and not rates.has_rate(field, value)
  }

  for field, made in edits {
    @remove(field, rates)
    if made is :set(value) { @add(field, value, rates) }
  }
}

fn Tally.add(edit self, field: Text, value: Text, rates: Rates) {
  proved require @is_right(rates) and not @fields.has(field)
  claim @is_right(rates)
  claim succeeds == rates.has_rate(field, value)
  claim if fails reason { reason == Unpriced.no_rate(field, value) }
  claim if succeeds { @fields.get(field) == value }
  claim every other: Text {
    other == field or @fields.get(other) == (old @fields).get(other)
  }

  row = rates.row(field, value) else fail Unpriced.no_rate(field, value)
  @fields[field] = value
  @totals.add(row)
}

fn Tally.remove(edit self, field: Text, rates: Rates) {
  proved require @is_right(rates)
  claim @is_right(rates) and not @fields.has(field)
  claim every other: Text {
    other == field or @fields.get(other) == (old @fields).get(other)
  }

  proof field_comes_out(rates, @fields.entry_list(), field)
  value = @fields.swap_remove(field) else return
  @totals.remove(rates.row(field, value) else panic("it had a rate when it was added"))
}

fn Totals.add(edit self, row: Row) {
  if row.charge is some(charge) { @charges = @charges.add_int(charge.units) }
  factor = row.factor?.units else unit_factor
  if factor == 0 {
    @zeros += 1
  } else if factor != unit_factor {
    @product = @product.mul_int(factor)
    @scale = @scale.mul_int(unit_factor)
  }
}

fn Totals.remove(edit self, row: Row) {
  if row.charge is some(charge) { @charges = @charges.sub_int(charge.units) }
  factor = row.factor?.units else unit_factor
  if factor == 0 {
    @zeros -= 1
  } else if factor != unit_factor {
    @product = divided(@product, factor)
    @scale = divided(@scale, unit_factor)
  }
}

fn divided(number: Integer, divisor: Int) -> Integer {
  claim if divisor > 0 { result.value() == number.value().floor_div(divisor) }

  (number.div_rem_floor(Integer.from_int(divisor)) else panic("the divisor isn't zero")).quotient
}

// Returns the sum of the fields' charges, times all of their factors. It's rounded only once, so
// that the order in which the fields were added can't move it by a cent.
pub fn Tally.annual_premium(self) -> Annual {
  claim every rates: Rates {
    if @is_right(rates) {
      if succeeds { rates.prices(@fields, result) } else { rates.cost(@fields) > money.max_annual }
    }
  }

  claim if fails reason { reason is :too_large }

  Totals { charges, product, scale, zeros } = @totals
  rounded = if zeros > 0 {
    Integer.from_int(0)
  } else {
    charges.mul(product).div_rounded(scale, :half_up) else panic("the scale isn't zero")
  }

  prove every rates: Rates {
    if @is_right(rates) {
      rounded.value() == rates.cost(@fields) and rounded.value() >= 0
    }
  } by {
    totals_give_cost(@totals, @fields, rates, rounded.value())
  }

  cents = rounded.to_int() else fail Unpriced.too_large
  Annual.of(cents) else fail Unpriced.too_large
}
