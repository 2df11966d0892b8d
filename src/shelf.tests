import system { FakeDisk }

with Fs, Disk, FileInfo, FileControl = FakeDisk.new()

test "statements read back, one at a time or many, whatever their sizes and titles" (
  given: List<(Bool, Text, u32)>,
) {
  var shelf = Shelf(), offsets = List<Size>(), expected = List<Statement>()
  for (is_long, text, number) in given {
    story = "Tale".repeat(if is_long { 40 } else { 1 })
    offsets.push(shelf.end())
    expected.push(Statement { number: Int(number) << 16, story, text })
    shelf.push(Int(number) << 16, story, text, [], [], [])
  }

  shelf.keep_grid(Narrower())
  saved = Shelf.open(:memory(shelf.encode().flatten()))
  times = each(1, few_statements + 1)
  expect saved.statements(offsets.first_items(3).repeat(times))
    == expected.first_items(3).repeat(times)
  expect saved.statements(offsets) == expected
}
