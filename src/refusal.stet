// Why a line was refused. The client gets "ERR", the case's name and the explanation.
pub table Refusal | explanation: Str {
  unknown         | "That isn't a command. HELP lists them."
  usage           | "That command takes different arguments. HELP lists them."
  bad_number      | "Projects and rounds are numbered from 1 to 100."
  bad_dollars     | "An amount is whole dollars, from 1 to 1000000000000, with no commas."
  bad_minimum     | "TOPUP takes OFF, or a number of supporters from 1 to 50000, with no commas."
  bad_text        | "That text is empty, is too long or has control characters."
  denied          | "That code isn't valid."
  organizer_only  | "Only the organizer may do that."
  resident_only   | "Only a resident may do that. LOGIN with your code first."
  no_project      | "There's no project with that number."
  number_taken    | "A project already has that number. WITHDRAW it first."
  name_taken      | "That name is enrolled. REISSUE its code, or add an address if it's someone else."
  no_resident     | "Nobody is enrolled under that name."
  ambiguous       | "That name is enrolled more than once, so no code was replaced."
  roll_full       | "There's no room for another resident."
  not_ready       | "A vote needs a budget and at least one project."
  check_setup     | "An earlier line was refused. Check STATUS and PROJECTS, and then OPEN again."
  not_open        | "Voting hasn't opened yet."
  already_open    | "Voting has already been opened."
  closed          | "Voting has closed."
  not_closed      | "There are no results until voting has closed."
  counting        | "The ballots are being counted. Try again in a moment."
  no_round        | "The count had no round with that number."
  unsaved         | "That may not have been saved. Check, and then try again."
  too_long        | "That line is too long."
  busy            | "The server is busy. Try again later."
  idle            | "You were silent for too long."
  stopping        | "The server is stopping."
}
