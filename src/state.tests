// These tests break each rule in `State.rules` on purpose, which the commands never do.
import ./helpers { approving, costing }

fn outcome_for(budget: Dollars) -> Frozen<Outcome> { Frozen.of(count.count(budget, [], [])) }

// Returns whether the rules allow this edit in that phase, when Ann has voted for the only project.
fn is_allowed(phase: Phase, make_edit: fn(edit State)) -> Bool {
  var before = State { phase, budget: 100 }
  before.projects.put(1, costing([60])[0])
  before.ballots.put("ann", approving([1]))

  var after = copy before, tx = saved_state.fake_tx("", Moment.epoch())
  make_edit(edit after)
  saved_state.run_rules(before, after, edit tx)
  tx.broken_rule is none
}

fn any_phase() -> Phase {
  each(:preparing, :voting, :counting, :counted(outcome_for(100)))
}

test "the budget and the projects change only before voting opens" {
  phase = any_phase()
  is_early = phase is :preparing
  expect is_allowed(phase, state => { state.budget = 101 }) == is_early
  expect is_allowed(phase, state => state.projects.put(1, costing([61])[0])) == is_early
  expect is_allowed(phase, state => state.projects.remove(1)) == is_early
}

test "a ballot changes only while voting is open, and is never removed" {
  phase = any_phase()
  owner = each("ann", "bo")
  expect is_allowed(phase, state => state.ballots.put(owner, approving([]))) == (phase is :voting)
  expect not is_allowed(phase, state => state.ballots.remove("ann"))
}

test "the vote never goes back, and its outcome is final" {
  expect is_allowed(:voting, state => { state.phase = :counting })
  expect not is_allowed(:voting, state => { state.phase = :preparing })
  expect not is_allowed(:counting, state => { state.phase = :voting })
  expect not is_allowed(:counted(outcome_for(100)), state => {
    state.phase = :counted(outcome_for(99))
  })
}
