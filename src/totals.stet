// Totals over a list, which follow a change to one machine without visiting the others.

import sorted { SortedMap }
import ./value { Binary, Exact, Kind, Number, Value }

pub table Fold | word: Str | takes: Kind | gives: Kind {
  count        | "count"   | :bool       | :number
  sum          | "sum"     | :number     | :number
  average      | "average" | :number     | :number
  least        | "min"     | :number     | :number
  greatest     | "max"     | :number     | :number
  any_true     | "any"     | :bool       | :bool
  all_true     | "all"     | :bool       | :bool
}

fn Fold.is_ranked(self) -> Bool { self is :least | :greatest }

// Returns what a machine adds to the total, or none if the total's `where` leaves it out.
pub fn Fold.term(self, is_included: Value, amount: Value) -> Value? {
  // Only a `where` that's known to be false leaves a machine out.
  claim (result is none) == (is_included is :bool(false))
  claim if is_included is :bool(true) { result == amount }

  // A machine that may or may not be included never moves a total, or settles one.
  claim if is_included is :unknown {
    is_harmless = (self is :any_true and amount is :bool(false))
      or (self is :all_true and amount is :bool(true))
    if is_harmless { result == amount } else { result is some(:unknown) }
  }

  match (is_included, self) {
    (:bool(true), _) => amount
    (:bool(false), _) => none

    // Whether the machine is included doesn't matter if it couldn't change the answer.
    (_, :any_true) => Binary.both.apply(:unknown, amount)
    (_, :all_true) => Binary.either.apply(:unknown, amount)
    else => Value.unknown
  }
}

// Each machine's term in one total. `known` has a number in millionths, and a bool as 1 or 0.
pub type Terms {
  fold: Fold,
  known: Map<Size, Int> = Map(),
  unknown: Set<Size> = Set(),
  sum: i128 = 0,
  ranked: SortedMap<(Int, Size), ()> = SortedMap.new(),  // `known` in order, for min and max
}
  claim @sum == @known.values().sum()
  claim every _, amount in @known {
    if @fold.takes is :bool { 0 <= amount <= 1 } else { value.is_in_range(amount) }
  }
  claim @ranked.is_valid()
  claim every machine, amount in @known { not @fold.is_ranked() or @ranked.has((amount, machine)) }
  claim every entry in @ranked.entries() {
    @fold.is_ranked() and @known.get(entry.key.1) == entry.key.0
  }

pub fn Terms.new(fold: Fold) -> Terms { Terms { fold } }

// Returns whether that changes the machine's term.
pub fn Terms.set(edit self, machine: Size, term: Value?) -> Bool {
  require (term?.kind() else @fold.takes) == @fold.takes

  claim @fold == old @fold
  claim @known.get(machine) == amount_of(term) and @unknown.has(machine) == (term is some(:unknown))
  claim every other: Size {
    other == machine
      or (@known.get(other) == (old @known).get(other)
        and @unknown.has(other) == (old @unknown).has(other))
  }

  claim result
    == (@known.get(machine) != (old @known).get(machine)
      or @unknown.has(machine) != (old @unknown).has(machine))
  claim result or identical(self, old self)

  amount = amount_of(term)
  is_unknown = term is some(:unknown)
  if @known.get(machine) == amount and @unknown.has(machine) == is_unknown { return false }
  if is_unknown { @unknown.add(machine) } else { _ = @unknown.swap_remove(machine) }

  if @known.swap_remove(machine) is some(earlier) {
    @sum -= earlier
    if @fold.is_ranked() { _ = @ranked.remove((earlier, machine)) }
  }

  if amount is some(latest) {
    @known[machine] = latest
    @sum += latest
    if @fold.is_ranked() { _ = @ranked.put((latest, machine), ()) }
  }

  true
}

fn amount_of(term: Value?) -> Int? {
  claim match term {
    some(:number(number)) => result == number.units
    some(:bool(true)) => result == 1
    some(:bool(false)) => result == 0
    else => result is none
  }

  match try term {
    :number(number) => number.units
    :bool(truth) => if truth { 1 } else { 0 }
    :unknown => none
    :text(_) | :incomplete(_) => panic("the checker allows no total of text")
  }
}

pub fn Terms.total(self) -> Value {
  // A machine with no reading is never just left out of a figure.
  claim if @unknown.size > 0 { result is not :number(_) }

  spec is_complete = @unknown.size == 0
  spec count = @known.size
  spec sum = @known.values().sum()
  claim if @fold is :count and is_complete { value.is_answer(result, count * 1_000_000) }
  claim if @fold is :sum and is_complete { value.is_answer(result, sum) }
  claim if @fold is :average | :least | :greatest and is_complete and count > 0 {
    result is :number(_)
  }

  claim if @fold is :average and result is :number(mean) {
    count > 0 and mean.units == value.nearest(sum, count)
  }

  claim if @fold is :least and result is :number(least) {
    (every _, amount in @known { least.units <= amount })
      and any _, amount in @known { least.units == amount }
  }

  claim if @fold is :greatest and result is :number(most) {
    (every _, amount in @known { most.units >= amount })
      and any _, amount in @known { most.units == amount }
  }

  claim result is :unknown or result.kind() == @fold.gives

  // One known machine can settle `any` or `all`. The opposite answer takes every machine.
  claim if @fold is :any_true {
    (result is :bool(true)) == (any _, amount in @known { amount == 1 })
      and (result is :bool(false)) == (is_complete and every _, amount in @known { amount == 0 })
  }

  claim if @fold is :all_true {
    (result is :bool(false)) == (any _, amount in @known { amount == 0 })
      and (result is :bool(true)) == (is_complete and every _, amount in @known { amount == 1 })
  }

  match @fold {
    :any_true if @sum > 0 => :bool(true)
    :all_true if @sum < @known.size => :bool(false)
    _ if @unknown.size > 0 => :unknown
    :any_true => :bool(false)
    :all_true => :bool(true)
    :count => from_millionths(i128(@known.size) * 1_000_000)
    :sum => from_millionths(@sum)
    :average => if @known.is_empty() {
      :unknown
    } else {
      from_millionths(rounded_share(@sum, @known.size))
    }
    :least => if @ranked.first() is some(entry) { from_millionths(entry.key.0) } else { :unknown }
    :greatest => if @ranked.last() is some(entry) { from_millionths(entry.key.0) } else { :unknown }
  }
}

fn from_millionths(millionths: i128) -> Value {
  value.from_exact(Int.of(millionths).map(units => Exact.units(units)))
}

// Rounds half away from zero, as `/` does.
fn rounded_share(total: i128, count: i128) -> i128 {
  require count > 0
  claim result == value.nearest(total, count)

  if total >= 0 { (2 * total + count) / (2 * count) } else { (2 * total - count) / (2 * count) }
}
