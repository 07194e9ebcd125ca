// Which side of a handshake this is. The initiator speaks first.
pub type Role = initiator | responder

pub fn Role.peer(self) -> Role {
  if self is :initiator { :responder } else { :initiator }
}
