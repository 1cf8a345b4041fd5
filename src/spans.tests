import ./helpers { blocks, span }

test "a span ends at a gap, a step back or another observation" {
  given = blocks("0.0 0.1 0.3 0.2 1.3 1.4294967295 1.0")
  expect pack(given) == [
    span(0, 0, 1),
    span(0, 3, 3),
    span(0, 2, 2),
    span(1, 3, 3),
    span(1, 4294967295, 4294967295),
    span(1, 0, 0),
  ]

  expect unpack(pack(given)) == given
}
