// A message on its way to a side, in any of the forms that a side takes. The laws about two
// sides pass these, so that one proof covers `receive`, `receive_json` and `receive_framed`.
import ./framed { FramedMessage }
import ./line { is_line_of }
import ./message { Message }
import ./negotiation { Negotiation, after_receiving }

pub type Encoding = values | json_lines | frames

pub type Packet = value(Message) | line(Text) | frame(FramedMessage)

pub fn Packet.of(take message: Message, encoding: Encoding) -> Packet {
  claim result.holds(old message)

  match encoding {
    :values => :value(message)
    :json_lines => :line(message.to_json())
    :frames => :frame(FramedMessage.of(message))
  }
}

// Hands this to a side, and returns its reply in the same form.
pub fn Packet.deliver(self, edit side: Negotiation) -> Packet? {
  claim every sent: Message {
    if @holds(sent) {
      any read: Message {
        (after, reply) = after_receiving(old side, read)
        read == sent
          and identical(side, after)
          and if reply is some(answer) {
            result is some(packet) and packet.holds(answer)
          } else {
            result is none
          }
      }
    }
  }

  match self {
    :value(message) => :value(try side.receive(message))
    :line(line) => :line(try side.receive_json(line))
    :frame(framed) => :frame(try side.receive_framed(framed))
  }
}

pub spec fn Packet.holds(self, message: Message) -> Bool {
  match self {
    :value(value) => identical(value, message)
    :line(line) => is_line_of(line, message)
    :frame(framed) => framed.holds(message)
  }
}
