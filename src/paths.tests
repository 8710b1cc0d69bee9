test "the shorter of two ways is taken, past a cycle" {
  links: List<List<Int>> = [[1, 3], [2, 0], [4], [4], [], [0]]
  expect shortest(links, [0], 4) == [0, 3, 4]
  expect shortest(links, [1], 3) == [1, 0, 3]
  expect shortest(links, [2], 2) == [2]
  expect shortest(links, [0], 5) is none
}

test "the nearest start is taken, and the first of those that tie" {
  links: List<List<Int>> = [[1], [3], [3], [], []]
  expect shortest(links, [4, 0, 2], 3) == [2, 3]
  expect shortest(links, [2, 1], 3) == [2, 3]
  expect shortest(links, [0], 3) == [0, 1, 3]
  expect shortest(links, [], 3) is none
}
