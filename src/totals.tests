fn total_of(fold: Fold, amounts: [Value]) -> Value {
  var terms = Terms.new(fold)
  for machine, amount in amounts { _ = terms.set(machine, amount) }
  terms.total()
}

test "totals of no machines" {
  expect total_of(each(:count, :sum), []) == :number(0)
  expect total_of(each(:average, :least, :greatest), []) == :unknown
  expect total_of(:any_true, []) == :bool(false) and total_of(:all_true, []) == :bool(true)
}

test "a dead sensor doesn't hide another machine's alarm, or pass for a good one" {
  expect total_of(:any_true, [:unknown, :bool(true)]) == :bool(true)
  expect total_of(:any_true, [:unknown, :bool(false)]) == :unknown
  expect total_of(:all_true, [:unknown, :bool(false)]) == :bool(false)
  expect total_of(:all_true, [:unknown, :bool(true)]) == :unknown
  expect Fold.any_true.term(:unknown, :bool(false)) == :bool(false)
  expect Fold.all_true.term(:unknown, :bool(false)) == :unknown
  expect Fold.sum.term(:unknown, :number(0)) == :unknown
}

test "an average rounds as division does" {
  expect total_of(:average, [:number(0.000001), :number(0)]) == :number(0.000001)
  expect total_of(:average, [:number(-2), :number(0), :number(0)]) == :number(-0.666667)
}

test "a sum that has been out of range comes back exactly" {
  var terms = Terms.new(:sum)
  for machine in 0..20 { _ = terms.set(machine, :number(999_999_999_999.5)) }
  expect terms.total() == :unknown
  for machine in 1..20 { _ = terms.set(machine, none) }
  expect terms.total() == :number(999_999_999_999.5)
}

test "the greatest survives a tie being broken" {
  var terms = Terms.new(:greatest)
  for machine, amount in [Number(7), 7, 3] { expect terms.set(machine, :number(amount)) }
  expect not terms.set(0, :number(7))
  expect terms.set(0, none) and terms.total() == :number(7)
  expect terms.set(1, :number(-1)) and terms.total() == :number(3)
}
