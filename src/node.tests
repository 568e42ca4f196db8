fn node(id: NodeId) -> Node { Node.new(id, Settings { timeout: 1s }, random.stream(1, id)) }

test "a reply measures the round trip, and moves the node" {
  var asker = node(0)
  reply = node(1).answer(asker.ping(1, 5s))
  expect asker.receive(reply, 5.032s) == 32ms
  expect asker.working.coordinate.height == 2.0
  expect asker.working.coordinate.position.length().is_near(2.0, 1e-9)
}

test "a repeated reply changes nothing" {
  var asker = node(0)
  reply = node(1).answer(asker.ping(1, 0ms))
  expect asker.receive(reply, 30ms) == 30ms
  before = asker.working

  _ = asker.ping(1, 40ms)  // The repeat mustn't be taken for this one's reply.
  expect asker.receive(reply, 50ms) is none
  expect asker.working == before and asker.replies_counted == 1
}

test "replies that overtake each other are timed against their own pings" {
  var asker = node(0)
  first = node(1).answer(asker.ping(1, 0ms))
  second = node(1).answer(asker.ping(1, 100ms))
  expect asker.receive(second, 120ms) == 20ms
  expect asker.receive(first, 300ms) == 300ms
}

test "a stray reply doesn't use up the ping" {
  var asker = node(0)
  reply = node(1).answer(asker.ping(1, 0ms))
  stray = each(Reply { ..reply, from: 2 }, Reply { ..reply, to: 2 }, Reply { ..reply, id: 1 })
  expect asker.receive(stray, 10ms) is none
  expect asker.receive(reply, 20ms) == 20ms
}

test "a reply counts up to the timeout, and no later" {
  var asker = node(0)
  reply = node(1).answer(asker.ping(1, 0s))
  _ = asker.ping(2, 1s)
  expect asker.receive(reply, 1s + 1us) is none
  expect asker.receive(reply, 1s) == 1s
}

test "lost pings don't pile up" {
  var asker = node(0)
  for second in 0..100 { _ = asker.ping(1, second * 1s) }
  expect asker.awaited.size == 2
}

type Few = u8 where it <= 3
type Step = ping(to: Few) | reply(from: Few, id: Few) | wait(quarters: Few)
data ModelPing { to: Int, at: Duration, is_answered: Bool = false }

test "a node agrees with a list of every ping that it sent" (steps: List<Step>) {
  var asker = node(9), model = List<ModelPing>(), now = 0s
  for step in steps {
    match step {
      :wait(quarters) => now += Int(quarters) * 250ms
      :ping(to) => {
        expect asker.ping(to, now).id == model.size
        model.push(ModelPing { to, at: now })
      }
      :reply(from, id) => {
        measured = asker.receive(Reply { from, to: 9, id, estimate: Estimate {} }, now)
        if model.get(id) is some(ping)
            and ping.to == from
            and not ping.is_answered
            and now <= ping.at + 1s {
          expect measured == now - ping.at
          model[id].is_answered = true
        } else {
          expect measured is none
        }
      }
    }
  }

  expect asker.replies_counted == model.count(ping => ping.is_answered)
}
