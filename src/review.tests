test "only a later week counts as coming up again" {
  expect is_never_again(2, Set.of([1, 2]), 5)
  expect is_never_again(2, Set(), 5)
  expect not is_never_again(2, Set.of([5]), 5)
}

test "a word from the last week only has to be used in it" {
  expect not is_never_again(5, Set.of([5]), 5)
  expect is_never_again(5, Set.of([4]), 5)
}

test "a gap of exactly the limit is allowed" {
  expect long_gaps(1, Set.of([5]), 8, 3) == []
  expect long_gaps(1, Set.of([6]), 8, 3) == [Gap { first: 2, last: 5 }]
}

test "a gap may run to the end of the course" {
  expect long_gaps(1, Set.of([6, 2]), 9, 2)
    == [Gap { first: 3, last: 5 }, Gap { first: 7, last: 9 }]
}

test "a use before the word is taught doesn't start a gap" {
  expect long_gaps(8, Set.of([1, 9]), 9, 0) == []
}
