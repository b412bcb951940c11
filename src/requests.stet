// What a newcomer typed, and the name that they'd get.
import ./guards { Guards }
import ./lookalikes { Lookalikes }
import ./names { Name }
import ./naming { Naming }

pub type Request {
  pub readonly typed: Name,
  pub readonly respelled: Name?,  // Only if the site would spell it differently.
}

pub fn Request.new(line: Str, naming: Naming, lookalikes: Lookalikes, guards: Guards) -> Request {
  typed = Name.requested(line, lookalikes, guards)
  spelling = naming.spell(typed.text)
  if spelling == typed.text { return Request { typed, respelled: none } }
  Request { typed, respelled: Name.requested(spelling, lookalikes, guards) }
}

// The name that the newcomer gets, if the request is accepted.
pub fn Request.name(self) -> read Name {
  if @respelled is some(name) { name } else { @typed }
}
