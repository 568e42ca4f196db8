import random
import ./node { Settings }
import ./spring { Estimate }

fn client() -> Node {
  Node.new(9, Settings { timeout: 1s, threshold: 0s }, random.new(1))
}

fn reply_to(ping: Ping) -> Reply {
  Reply { from: ping.to, to: ping.from, id: ping.id, estimate: Estimate {} }
}

test "the quickest mirror is chosen, and a tie goes to the lower number" {
  var prober = Prober.new(client())
  expect prober.chosen is none

  for (mirror, delay) in [(0, 30ms), (3, 20ms), (2, 20ms), (4, 20ms), (1, 20001us)] {
    prober.receive(reply_to(prober.probe(mirror, 5s)), 5s + delay)
  }

  expect prober.chosen == Answer { probe: 2, mirror: 2, measured: 20ms }
}

test "a probe is timed to its first reply, which counts up to the timeout" {
  var prober = Prober.new(client())
  reply = reply_to(prober.probe(1, 0s))
  prober.receive(reply, 1s + 1us)
  expect prober.is_waiting() and prober.chosen is none

  prober.receive(reply, 1s)
  prober.receive(reply, 10ms)
  expect prober.chosen?.measured == 1s and prober.probes_answered == 1
}

test "a late reply to an earlier probe or ping is no answer" {
  var member = client()
  to_ping = reply_to(member.ping(1, 0s))
  var prober = Prober.new(member)
  to_probe = reply_to(prober.probe(1, 0s))
  prober.receive(to_ping, 10ms)

  _ = prober.probe(1, 1s)
  prober.receive(to_probe, 1010ms)
  expect prober.is_waiting() and prober.probes_answered == 0
}

type Few = u8 where it <= 3

// `age` is how many probes ago the one that's answered was sent.
type Step = probe(to: Few) | reply(from: Few, age: Few, is_stray: Bool) | wait(quarters: Few)
data ModelProbe { to: Int, at: Duration, measured: Duration? = none }

test "a prober agrees with a list of every probe that it sent" (steps: List<Step>) {
  var prober = Prober.new(client()), model = List<ModelProbe>(), now = 0s
  for step in steps {
    match step {
      :wait(quarters) => now += Int(quarters) * 250ms
      :probe(to) => {
        expect prober.probe(to, now) == Ping { from: 9, to, id: model.size }
        model.push(ModelProbe { to, at: now })
      }
      :reply(from, age, is_stray) => {
        id = Size.of(model.size - 1 - age) else continue
        to = if is_stray { 8 } else { 9 }
        prober.receive(Reply { from, to, id, estimate: Estimate {} }, now)
        edit probe = model[id]
        if age == 0 and to == 9 and from == probe.to and now <= probe.at + 1s {
          probe.measured = probe.measured else now - probe.at
        }
      }
    }

    answers = model.filter_map(probe => probe.measured.map(measured => (measured, probe.to)))
    expect prober.probes_sent == model.size and prober.probes_answered == answers.size
    expect prober.chosen?.measured == answers.min().map(best => best.0)
    expect prober.chosen?.mirror == answers.min().map(best => best.1)
  }
}
