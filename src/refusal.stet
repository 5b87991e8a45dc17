// Why a line was refused. The client gets "ERR", the case's name and the explanation.
pub table Refusal | explanation: Str {
  unknown         | "That isn't a command."
  too_long        | "That line is too long."
  busy            | "The server is full. Try again later."
  idle            | "You were silent for too long."
  stopping        | "The server is stopping."
}
