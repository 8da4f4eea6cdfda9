type Item = Int where 0 <= it < 5
type Queue = Int where 0 <= it < 2

// Each step takes an item out of its queue, and may put it at the back of one.
test "the queues agree with plain lists" (steps: List<(Item, Queue?)>) {
  var queues = Queues.new(5, 2), plain = List.filled(2, List<Int>())
  for (item, destination) in steps {
    if plain.any(queue => queue.has(item)) { queues.remove(item) }
    for edit queue in plain { queue.retain(other => other != item) }
    if destination is some(queue) {
      queues.push_back(queue, item)
      plain[queue].push(item)
    }

    for queue, items in plain { expect queues.front(queue) == items.first() }
  }
}
