// The warning before OPEN. A pasted setup often ends with OPEN, which can't be undone. So once a
// line has been refused, the next OPEN on that connection that would have worked only warns.
import ./protocol { Command, OrganizerCommand }
import ./refusal { Refusal }

pub type Warning = not_owed | owed

// `command` is none if the line couldn't be parsed.
pub fn Warning.after_refusal(self, command: Command?, reason: Refusal) -> Warning {
  if command is not some(:organize(:open)) { return :owed }

  // A refused OPEN leaves things as they were, unless its refusal was the warning itself.
  if reason is :check_setup { :not_owed } else { self }
}

// Returns the command to carry out in place of the one that was typed.
pub fn Warning.applied_to(self, command: OrganizerCommand) -> OrganizerCommand {
  if self is :owed and command is :open { :warn_before_opening } else { command }
}
