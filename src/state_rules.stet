// The rules that every change to the saved vote has to follow.
part of state

pub State is saved_state.Stored {
  // This runs after every change, and nothing is saved if a rule is broken.
  fn rules(before: State, after: State, edit tx: saved_state.Tx) {
    // The setup
    enforce(
      edit tx,
      "the budget and the projects don't change once voting opens",
      terms_are_fixed(before, after),
    )
    enforce(
      edit tx,
      "the choice of top-ups doesn't change once voting opens",
      top_ups_are_fixed(before, after),
    )
    enforce(edit tx, "voting opens only with a budget and a project", opens_ready(before, after))
    enforce(edit tx, "a project is saved under its own number", numbers_match(before, after))

    // The roll
    enforce(edit tx, "a resident is never removed or renamed", residents_stay(before, after))
    enforce(edit tx, "a new resident's name is nobody else's", names_are_new(before, after))
    enforce(
      edit tx,
      "the residents and their codes don't change once voting closes",
      roll_is_fixed(before, after),
    )

    // The ballots
    enforce(edit tx, "a ballot is saved only for a resident", voters_are_enrolled(before, after))
    enforce(
      edit tx,
      "a ballot changes only while voting is open, and is never removed",
      cast_in_time(before, after),
    )

    // The stages and the outcome
    enforce(
      edit tx,
      "the vote never goes back, and its outcome is final",
      moves_forward(before, after),
    )

    // Whichever change publishes an outcome, it's that of the saved vote. This one is only proved,
    // since checking it would take another count.
    proved require if before.phase is not :counted(_) and after.phase is :counted(_) {
      tx.skips_proof or after.is_truly_counted()
    }
  }
}

// Checks a rule on every write, and has every change prove it too. Call this straight from `rules`,
// since a function in between wouldn't pass the proof on to the changes.
inline fn enforce(edit tx: saved_state.Tx, rule: Literal, holds: Bool) {
  is_kept = tx.keeps_rule(rule, holds)
  proved require is_kept
}

// ## The setup

fn terms_are_fixed(before: State, after: State) -> Bool {
  before.phase is :preparing
    or (after.budget == before.budget
      and after.projects.all_changes(before.projects, (_, was, now) => was == now))
}

fn top_ups_are_fixed(before: State, after: State) -> Bool {
  before.phase is :preparing or after.top_up_minimum == before.top_up_minimum
}

// The count relies on this rule and the next, and by then the setup can't be mended.
fn opens_ready(before: State, after: State) -> Bool {
  before.phase is not :preparing
    or after.phase is :preparing
    or (after.budget is not none and after.projects.size() > 0)
}

fn numbers_match(before: State, after: State) -> Bool {
  after.projects.all_changes(
    before.projects,
    (number, _, project) => project is none or project?.number == number,
  )
}

// ## The roll

fn residents_stay(before: State, after: State) -> Bool {
  after.residents.all_changes(
    before.residents,
    (_, was, now) => was is none or now?.name == was?.name,
  )
}

// This is only about new residents, since an earlier version may have enrolled a name twice.
fn names_are_new(before: State, after: State) -> Bool {
  after.residents.all_changes(before.residents, (_, was, now) => {
    resident = now else return true
    was is not none or after.residents.count_by(it => it.name, names.key_of(resident.name)) == 1
  })
}

fn roll_is_fixed(before: State, after: State) -> Bool {
  before.phase is :preparing | :voting
    or after.residents.all_changes(before.residents, (_, was, now) => was == now)
}

// ## The ballots

fn voters_are_enrolled(before: State, after: State) -> Bool {
  after.ballots.all_changes(before.ballots, (key, _, _) => after.residents.has(key))
}

fn cast_in_time(before: State, after: State) -> Bool {
  after.ballots.all_changes(
    before.ballots,
    (_, _, ballot) => before.phase is :voting and ballot is not none,
  )
}

// ## The stages

fn moves_forward(before: State, after: State) -> Bool {
  match (before.phase, after.phase) {
    (:preparing, :voting) | (:voting, :counting) | (:counting, :counted(_)) => true
    (was, now) => was == now
  }
}
