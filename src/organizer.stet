// The commands that only the organizer may use.
import net
import server/auth_throttle
import server/config
import ./amount { dollars }
import ./codes
import ./protocol { OrganizerCommand }
import ./queries
import ./refusal { Refusal }
import ./reply { ok, Reply }
import ./state { change, State }

pub fn check_token(socket: net.Conn, given: Str, expected: config.Tokens) {
  claim succeeds
    == auth_throttle.verify_token_text(token: given, tokens: expected) returned :valid(_)

  match auth_throttle.verify_token_text(socket, given, expected) {
    :valid(_) => {}
    :invalid => fail Refusal.denied
    :try_later => fail Refusal.busy
  }
}

// Put any new logic in `carry_out`, which is given the state, so that proofs can cover it.
pub fn run(command: OrganizerCommand) -> Reply {
  claim before carry_out(_, carried_out, _) { carried_out == command }

  code = codes.new_code()
  change(state => carry_out(edit state, command, code))
}

// `code` is a new one, in case the command needs it.
pub fn carry_out(edit state: State, command: OrganizerCommand, code: Str) -> Reply {
  // Only OPEN opens the vote.
  claim if command is not :open and (old state).phase is :preparing { state.phase is :preparing }

  // It's accepted exactly when the vote is ready.
  claim if command is :open { succeeds == (old state).is_ready_to_open() }

  // The warning is a refusal, and is given exactly when OPEN would have been accepted.
  claim if command is :warn_before_opening {
    fails and (fails :check_setup) == (old state).is_ready_to_open()
  }

  match command {
    :set_budget(budget) => {
      state.set_budget(budget)
      ok("The budget is {dollars(budget)}.")
    }
    :set_top_ups(minimum) => {
      state.set_top_ups(minimum)
      ok("Top-ups are {queries.top_up_choice(minimum)}.")
    }
    :propose(project) => {
      state.propose(project)
      ok("Added {project.priced()}.")
    }
    :withdraw(number) => {
      state.withdraw(number)
      ok("Withdrew #{number}.")
    }
    :enroll(name) => {
      state.enroll(name, codes.hash_of(code))
      ok("Enrolled {name}. Pass on this code, which won't be shown again.", [code])
    }
    :reissue(name) => {
      state.reissue(name, codes.hash_of(code))
      ok("This replaces the code of {name}.", [code])
    }
    :open => {
      state.open()
      ok("Voting is open.")
    }
    :warn_before_opening => {
      state.check_can_open()
      fail Refusal.check_setup
    }
    :close => {
      state.close()
      ok("Voting has closed, and the count has begun.")
    }
  }
}
