test "names are numbered as a Map would number them" (words: List<List<u8>>) {
  var numbered = NameTable.new(), expected = Map<List<u8>, u32>()
  many = List.filled_by(100, index => copy "{index}".bytes)
  for word in words + many + words {
    count = u32(expected.size)
    expect numbered.number(word) == expected.get_or_insert(word, count)
  }

  names = numbered.into_names()
  expect names.count() == expected.size
  for word, number in expected { expect names.at(number) == word }
}
