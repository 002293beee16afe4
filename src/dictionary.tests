fn read_all(bytes: [u8]) -> Dictionary {
  var input = cursor.new(bytes)
  read(edit input)
}

test "each pattern's steps form a cycle, and it reads back" {
  var dictionary = Dictionary(), bytes = List<u8>()
  expect dictionary.add([0, 24]) == 0
  expect dictionary.add([8, 200, 3]) == 2
  expect dictionary.first_steps == [0, 2]
  expect dictionary.steps.map(step => step.next) == [1, 0, 3, 4, 2]

  dictionary.write(edit bytes)
  expect bytes == [2, 0, 1, 0, 24, 2, 8, 0xc8, 1, 3]
  expect definition_size([8, 200, 3]) == 5
  expect read_all(bytes) == dictionary
}

test "an impossible dictionary is refused" {
  expect read_all([1, 0, 0, 8]) fails _                 // One step isn't a pattern.
  expect read_all([1, 0, 1, 8, 0x80, 0x80, 4]) fails _  // No page has a gap of 65,536.
  expect read_all([1, 0, 1, 8]) fails _

  longest = List.filled(257, u8(0))
  patterns = ([u8(255)] + longest[1..]).repeat(257)
  expect read_all([u8(0), 1] + patterns).steps.size == max_steps
  expect read_all([u8(1), 1] + patterns) fails _
}
