fn shared_with(edit pool: Pool<u8>, contents: u8) -> Id {
  id = pool.own(nothing)
  edit block = pool.block(id)
  block = contents
  pool.share(id, u32(contents % 4) << 30)  // Many blocks have the same hash.
}

test "shared blocks have the same id just if they're alike" (before: List<u8>, after: List<u8>) {
  var pool = Pool.new(u8(0)), held = List<(u8, Id)>()
  for contents in before { held.push((contents, shared_with(edit pool, contents))) }

  held.retain(((contents, _)) => contents % 3 == 0)
  var marks = pool.marks()
  for (_, id) in held { marks.add(id) }
  pool.sweep(marks)

  for contents in after { held.push((contents, shared_with(edit pool, contents))) }
  for (contents, id) in held {
    expect id != nothing and not is_owned(id) and pool.block(id) == contents
  }

  expect pool.size() == 1 + Set.of(held.map(((contents, _)) => contents)).size
}
