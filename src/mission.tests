test "lost slots may overlap, be out of order or go unused" {
  lost: List<Slots> = [
    Slots { first: 5, last: 9 },
    Slots { first: 2, last: 3 },
    Slots { first: 3, last: 3 },
  ]
  contact = Contact { name: "north", capacity: 9, lost }
  expect contact.acknowledgments(6) == [true, false, false, true, false, false]
  expect contact.acknowledgments(1) == [true]
}

test "a missed pass acknowledges nothing" {
  expect Contact { name: "north", capacity: 2, is_missed: true }.acknowledgments(2)
    == [false, false]
}
