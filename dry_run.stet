// A whole handshake in memory.
import ./declaration { Declaration }
import ./negotiation { Failure, Negotiation }
import ./terms { Terms }

// Has two sides take turns until one of them accepts or rejects.
pub fn negotiate(initiator: Declaration, responder: Declaration) -> Terms fails Failure {
  var (speaker, message) = Negotiation.initiate(initiator)
  var listener = Negotiation.respond(responder)
  loop {
    reply = listener.receive(message)
    match listener.outcome {
      :agreed(terms) => return terms
      :failed(failure) => fail failure
      :pending => message = reply else panic("a side that hasn't finished always replies")
    }

    swap(edit speaker, edit listener)
  }
}
