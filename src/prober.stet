// The rules that a node follows when it probes mirrors, after the run. They're kept apart from the
// Node, so that a probe can't move it or add to its counts.
import ./node { Node, NodeId, Ping, PingId, Reply }

// `probe` says which of the node's probes was answered, counting from 0.
pub data Answer { probe: Size, mirror: NodeId, measured: Duration }

data SentProbe { to: NodeId, at: Duration }

pub type Prober {
  pub readonly id: NodeId,
  pub readonly timeout: Duration,
  pub readonly probes_sent: Size = 0,
  pub readonly probes_answered: Size = 0,
  pub readonly chosen: Answer? = none,
  first_id: PingId,  // Probes are numbered on from the node's pings, so no number is used again.
  awaited: SentProbe? = none,  // The latest probe, until it's answered.

  // Every probe that was sent, and every answer that counted, in order.
  sent: ProofOnly<List<SentProbe>> = proof_only([]),
  answers: ProofOnly<List<Answer>> = proof_only([]),
}
  claim @sent.size == @probes_sent and @answers.size == @probes_answered
  claim if @awaited is some(probe) {
    @sent.last() == probe and every answer in @answers { answer.probe < @probes_sent - 1 }
  }

  // Each answer came in time from the mirror that was probed, and no probe is answered twice.
  claim every answer in @answers {
    answer.probe < @probes_sent
      and answer.mirror == @sent[answer.probe].to
      and answer.measured <= @timeout
  }
  claim every j in 0..@answers.size {
    every i in 0..j { @answers[i].probe < @answers[j].probe }
  }

  // The chosen mirror answered, and none that answered was quicker, or as quick with a lower
  // number.
  claim (@chosen is none) == (@probes_answered == 0)
  claim if @chosen is some(best) {
    @answers.has(best) and every other in @answers {
      best.measured < other.measured
        or (best.measured == other.measured and best.mirror <= other.mirror)
    }
  }

  claim every method {
    @id == old @id and @timeout == old @timeout and @first_id == old @first_id
  }

pub fn Prober.new(member: Node) -> Prober {
  claim result.id == member.id and result.timeout == member.settings.timeout
  claim result.first_id == member.pings_sent
  claim result.probes_sent == 0 and result.probes_answered == 0

  Prober { id: member.id, timeout: member.settings.timeout, first_id: member.pings_sent }
}

// Starts a measurement, and gives up on the one before.
pub fn Prober.probe(edit self, to: NodeId, now: Duration) -> Ping {
  claim result.from == @id and result.to == to and result.id == @first_id + old @probes_sent
  claim @sent == old @sent + [SentProbe { to, at: now }] and @answers == old @answers
  claim @awaited == SentProbe { to, at: now }

  id = @first_id + @probes_sent
  @awaited = SentProbe { to, at: now }
  @sent = proof_only(@sent + [SentProbe { to, at: now }])
  @probes_sent += 1
  Ping { from: @id, to, id }
}

pub fn Prober.is_waiting(self) -> Bool { @awaited is not none }

pub spec fn Prober.awaited_mirror(self) -> NodeId? { @awaited?.to }

// Counts the first reply to the latest probe, if it's in time, and ignores any other.
pub fn Prober.receive(edit self, reply: Reply, now: Duration) {
  spec latest = old @probes_sent - 1
  claim if old @awaited is some(probe)
      and reply.id == @first_id + latest
      and reply.from == probe.to
      and reply.to == @id
      and now - probe.at <= @timeout {
    @answers
        == old @answers + [Answer { probe: latest, mirror: reply.from, measured: now - probe.at }]
      and @sent == old @sent
      and @awaited is none
  } else {
    identical(self, old self)
  }

  probe = @awaited else return
  answer = Answer { probe: @probes_sent - 1, mirror: probe.to, measured: now - probe.at }
  if reply.id != @first_id + answer.probe or reply.to != @id or reply.from != probe.to { return }
  if answer.measured > @timeout { return }

  @awaited = none
  @answers = proof_only(@answers + [answer])
  @probes_answered += 1
  @chosen = if @chosen is some(best) { quicker(best, answer) } else { answer }
}

fn quicker(a: Answer, b: Answer) -> Answer {
  if (a.measured, a.mirror) <= (b.measured, b.mirror) { a } else { b }
}
