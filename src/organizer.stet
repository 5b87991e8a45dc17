// The commands that only the organizer may use.
import net
import server/auth_throttle
import server/config
import ./amount { dollars }
import ./protocol { OrganizerCommand }
import ./refusal { Refusal }
import ./reply { ok, Reply }
import ./roll
import ./state { change }

pub fn check_token(socket: net.Conn, given: Str, expected: config.Tokens) {
  match auth_throttle.verify_token_text(socket, given, expected) {
    :valid(_) => {}
    :invalid => fail Refusal.denied
    :try_later => fail Refusal.busy
  }
}

pub fn run(command: OrganizerCommand) -> Reply {
  match command {
    :set_budget(budget) => {
      change(state => state.set_budget(budget))
      ok("The budget is {dollars(budget)}.")
    }
    :propose(project) => {
      change(state => state.propose(project))
      ok("Added {project.priced()}.")
    }
    :withdraw(number) => {
      change(state => state.withdraw(number))
      ok("Withdrew #{number}.")
    }
    :enroll(name) => {
      code = roll.new_code()
      change(state => state.enroll(name, roll.hash_of(code)))
      ok("Enrolled {name}. Pass on this code, which won't be shown again.", [code])
    }
    :reissue(name) => {
      code = roll.new_code()
      change(state => state.reissue(name, roll.hash_of(code)))
      ok("This replaces the code of {name}.", [code])
    }
    :open => {
      change(state => state.open())
      ok("Voting is open.")
    }
    :close => {
      change(state => state.close())
      ok("Voting has closed, and the count has begun.")
    }
  }
}
