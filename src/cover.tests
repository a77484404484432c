test "whoever adds the most is asked next" {
  reach: List<List<Size>> = [[0, 1], [0, 1, 2], [2, 3], []]
  expect choose(reach, 5) == [Pick { person: 1, spots: [0, 1, 2] }, Pick { person: 2, spots: [3] }]
  expect choose(reach, 1) == [Pick { person: 1, spots: [0, 1, 2] }]
}

test "a tie goes to the earlier person" {
  expect choose([[7], [7]], 2) == [Pick { person: 0, spots: [7] }]
}

test "nobody is asked if nobody can help" {
  expect choose([], 3).is_empty() and choose([[]], 3).is_empty()
}
