// Proves that what my ballot approves makes no difference to what anyone else is told, except
// through the published outcome. Nothing calls this code.
//
// Two votes are twins if all that may differ is what my ballot approves. Whichever ballot I
// confirm, the votes are twins. Anyone else's command gets the same reply or refusal in both, and
// leaves them twins, so that also holds for any series of commands.
import ./ballot { Ballot }
import ./booth { Booth }
import ./codes { CodeHash }
import ./organizer
import ./protocol { OrganizerCommand, Query, ResidentCommand }
import ./queries
import ./refusal { Refusal }
import ./reply { Reply }
import ./roll { ResidentKey }
import ./state { State }

type Ending<T> = accepted(T) | refused(Refusal)

fn ending<T>(attempt: fn() -> T fails Refusal) -> Ending<T> {
  :accepted(attempt() catch reason { return :refused(reason) })
}

pub proof fn a_vote_is_its_own_twin(state: State, me: ResidentKey) {
  claim state.is_twin_of(state, me)
}

pub fn my_choice_makes_twins(
  edit a: State,
  edit b: State,
  me: ResidentKey,
  code: CodeHash,
  one: Ballot,
  another: Ballot,
) -> Bool fails nothing {
  proved require a.is_twin_of(b, me) and a.has_code(me, code)
  claim result
  claim a.is_twin_of(b, me)

  ending(() => a.confirm(code, one)) == ending(() => b.confirm(code, another))
}

pub fn queries_agree(a: State, b: State, me: ResidentKey, query: Query) -> Bool fails nothing {
  proved require a.is_twin_of(b, me)
  claim result

  ending(() => queries.run(a, query)) == ending(() => queries.run(b, query))
}

pub fn sign_ins_agree(a: State, b: State, me: ResidentKey, code: CodeHash) -> Bool fails nothing {
  proved require a.is_twin_of(b, me) and not a.has_code(me, code)
  claim result

  ending(() => booth.enter(a, code)) == ending(() => booth.enter(b, code))
}

// Her draft ends up the same too.
pub fn answers_agree(
  a: State,
  b: State,
  me: ResidentKey,
  hers: Booth,
  command: ResidentCommand,
) -> Bool fails nothing {
  proved require a.is_twin_of(b, me) and not a.has_code(me, hers.code)
  claim result

  answered(hers, a, command) == answered(hers, b, command)
}

fn answered(take hers: Booth, state: State, command: ResidentCommand) -> (Ending<Reply?>, Booth) {
  reply = hers.answer(state, command) catch reason { return (:refused(reason), hers) }
  (:accepted(reply), hers)
}

pub fn goodbyes_agree(a: State, b: State, me: ResidentKey, hers: Booth) -> Bool fails nothing {
  proved require a.is_twin_of(b, me) and not a.has_code(me, hers.code)
  claim result

  ending(() => hers.goodbye(a)) == ending(() => hers.goodbye(b))
}

pub fn casts_agree(edit a: State, edit b: State, me: ResidentKey, hers: Booth) -> Bool
    fails nothing {
  proved require a.is_twin_of(b, me)
  claim result or a.has_code(me, hers.code)  // The reply to my own CONFIRM lists my ballot.
  claim a.is_twin_of(b, me)

  ending(() => hers.cast(edit a)) == ending(() => hers.cast(edit b))
}

pub fn organizer_commands_agree(
  edit a: State,
  edit b: State,
  me: ResidentKey,
  command: OrganizerCommand,
  code: Str,
) -> Bool fails nothing {
  proved require a.is_twin_of(b, me)
  claim result
  claim a.is_twin_of(b, me)

  ending(() => organizer.carry_out(edit a, command, code))
    == ending(() => organizer.carry_out(edit b, command, code))
}
