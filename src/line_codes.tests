import ./model

expect code("ANN   ", 500) == 6876

expect Names.of([code("Ann", 500), code("Bob", 700), code("Cat", 900)])
  == Names { plain: 15_652, weighted: 28_281, squared: 61_245 }

test "only the letters A to Z lose their capitals" {
  expect code(" CAFé\t", 0) == 3790
  expect code("CAFÉ", 0) != 3790
}

test "a code matches its definition" (description: List<u8>, cents: Cents) {
  expect code(description, cents) == model.code(description, cents)
}
