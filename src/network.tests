// Sends the numbers up to 1,000 at once, and returns what has arrived a second later.
fn carried(conditions: Conditions) -> List<Int> {
  var network = Network.new<Int>(conditions), arrived = List<Int>(), accepted = 0
  for number in 0..1000 {
    if network.send(0s, number) { accepted += 1 }
  }

  while network.deliver(1s) is some(number) { arrived.push(number) }
  expect accepted == network.sent - network.lost
  expect arrived.size == accepted + network.repeated
  arrived
}

test "a perfect network delivers everything in order" {
  expect carried(Conditions {}) == List.filled_by(1000, number => number)
}

test "messages are lost and repeated as often as asked" {
  expect 650 <= carried(Conditions { loss: 30 }).size <= 750
  expect carried(Conditions { loss: 100 }).is_empty()
  expect carried(Conditions { repeat: 100 }).size == 2000
}

test "delays reorder messages, in a way that the seed fixes" {
  slow = Conditions { max_delay: 1s }
  expect carried(slow).size == 1000 and not carried(slow).is_sorted()
  expect carried(slow) != carried(Conditions { ..slow, seed: 2 })
}

test "a message doesn't arrive early" {
  var network = Network.new<Int>(Conditions { max_delay: 1h })
  expect network.send(5s, 7)
  due = network.next_arrival() else panic("it wasn't lost")
  expect 5s <= due <= 1h + 5s
  expect network.deliver(due - 1us) is none
  expect network.deliver(due) == 7
}
