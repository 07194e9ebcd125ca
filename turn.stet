// One turn between two sides of this package. Its claims are about the sides and not the messages,
// so the laws in dry_run.stet that rest on them hold for values, lines and frames alike.
import ./laws/answer {
  answers_proposal, carries_latest_from, has_answered, is_latest_from, is_turn,
  reading_keeps_meaning,
}
import ./message { Message }
import ./negotiation { Negotiation, after_receiving }
import ./packet { Packet }

// Has the listener answer the speaker's proposal. Its answer becomes the packet.
pub fn take_turn(speaker: Negotiation, edit packet: Packet, edit listener: Negotiation) {
  proved require is_turn(speaker, listener)
    and carries_latest_from(speaker, listener.declaration, packet)
  claim has_answered(speaker, old listener, listener)
  claim carries_latest_from(listener, speaker.declaration, packet)

  proof reading_keeps_meaning(speaker, listener.declaration)
  prove every read: Message {
    if is_latest_from(speaker, listener.declaration, read) {
      (after, reply) = after_receiving(listener, read)
      has_answered(speaker, listener, after)
        and reply is some(sent)
        and is_latest_from(after, speaker.declaration, sent)
    }
  } by {
    answers_proposal(speaker, read, listener)
  }

  if packet.deliver(edit listener) is some(reply) { packet = reply }
}

// Hands the side that made the last proposal the acceptance or the rejection.
pub fn hear_verdict(answerer: Negotiation, packet: Packet, edit proposer: Negotiation) {
  proved require carries_latest_from(answerer, proposer.declaration, packet)
    and answerer.role != proposer.role
  proved require answerer.outcome is not :pending and proposer.outcome is :pending
  proved require if answerer.outcome is :agreed(terms) { proposer.proposed == terms }
  claim proposer.outcome == answerer.outcome
  claim identical(proposer.declaration, old proposer.declaration)
  claim proposer.round == old proposer.round

  proof reading_keeps_meaning(answerer, proposer.declaration)
  prove every read: Message {
    if is_latest_from(answerer, proposer.declaration, read) {
      after_receiving(proposer, read).0.outcome == answerer.outcome
    }
  }

  _ = packet.deliver(edit proposer)
}
