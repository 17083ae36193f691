import ./model

test "totals worked by hand" {
  expect Totals.of([]) == Totals { lines: 0, plain: 0, weighted: 0, squared: 0 }
  expect Totals.of([1000, -250, 75]) == Totals { lines: 3, plain: 825, weighted: 725, squared: 675 }
  expect Totals.of([0, modular.largest])
    == Totals { lines: 2, plain: modular.largest, weighted: -1, squared: -2 }
}

test "the totals match their definitions" (amounts: List<Cents>) {
  expect Totals.of(amounts) == model.totals_of(amounts.map(amount => Int(amount)))
}
