fn destination(page: Size, address: u32) -> Destination {
  Destination { page, tag: Tag { address, group: 0, written_at: 0, predicted_life: 1 } }
}

test "an address follows its data through an overwrite and a move" {
  var store = Store.new(Flash.new(2, 2, 3), 2)
  store.write(destination(0, 1), "old")
  store.write(destination(1, 1), "new")
  expect store.live_tag(0) is none and store.live_tag(1)?.address == 1

  store.relocate(destination(2, 1))
  expect store.live_tag(1) is none

  store.erase(0)
  expect store.read(1) == "new".bytes and store.page_of(1) == 2
  expect store.read(0) is none
}

test "neither a discarded page nor an older one is live" {
  var store = Store.new(Flash.new(2, 2, 3), 2)
  store.write(destination(0, 1), "old")
  store.write(destination(1, 1), "new")
  store.discard(1)
  expect store.read(1) is none and store.live_tag(0) is none and store.live_tag(1) is none
}
