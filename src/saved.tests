import ./plain { SmallFact }

fn world_of(texts: [Text]) -> World {
  var world = World.new()
  for text in texts { _ = world.add(Draft("Tale", text)) }
  world
}

test "a world reads back as it was, trail and all" (given: [SmallFact; 12]) {
  world = world_of(["e0 began during e1"] + given.map(small => small.text()))
  expect decode(encode(world)) == world
}

test "a file with any byte changed, or cut short, is refused" {
  file = encode(world_of(["a before b", "b before c"]))
  for at in 0..file.size {
    var changed = copy file
    changed[at] ^= 1
    expect decode(changed) is none and decode(file[..at]) is none
  }
}

fn file_with(inferences: [u32]) -> List<u8> {
  statement = SavedStatement {
    number: 1,
    story: "Tale",
    text: "a before b and before c",
    inferences,
  }

  var file = bytes.encode(SavedWorld { next_number: 2, statements: [statement] })
  file.put_le64(xxh.xxh64(file))
  file
}

test "a made-up inference rules nothing out" {
  world = decode(file_with([1, 0, 2])) else panic("it should load")
  expect world.between(1, 2).count_ones() == 13
  expect decode(file_with([1, 1000, 2])) is none
  expect decode(file_with([1, 0])) is none
}
