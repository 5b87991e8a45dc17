import sim
import tasks
import unicode
import ./helpers { approving, costing, dots }

// ## The rules
//
// These tests break each rule in `State.rules` on purpose, which the commands never do.

fn outcome_for(budget: Dollars) -> Frozen<Outcome> { Frozen.of(count.count(budget, [], [], none)) }

fn resident(name: Name, code: Str) -> Resident { Resident { name, code: codes.hash_of(code) } }

// Returns whether the rules allow this edit in that phase, when Ann has voted for the only project.
// Bo hasn't voted, and an earlier version enrolled him twice.
fn is_allowed(phase: Phase, make_edit: fn(edit State)) -> Bool {
  var before = State { phase, budget: 100 }
  before.projects.put(1, costing([60])[0])
  for name in ["ann", "bo", "b o"] {
    before.residents.put(name, resident(name, "{name.size}{name}"))
  }

  before.ballots.put("ann", approving([1]))

  var after = copy before, tx = saved_state.fake_tx("", Moment.epoch())
  make_edit(edit after)
  saved_state.run_rules(before, after, edit tx)
  tx.broken_rule is none
}

fn any_phase() -> Phase {
  each(:preparing, :voting, :counting, :counted(outcome_for(100)))
}

test "the budget, the top-ups and the projects change only before voting opens" {
  phase = any_phase()
  is_early = phase is :preparing
  expect is_allowed(phase, state => { state.budget = 101 }) == is_early
  expect is_allowed(phase, state => { state.top_up_minimum = 1 }) == is_early
  expect is_allowed(phase, state => state.projects.put(1, costing([61])[0])) == is_early
  expect is_allowed(phase, state => state.projects.remove(1)) == is_early
}

test "voting opens only with a budget and a project" {
  lack = each("nothing", "budget", "project")
  is_opened = is_allowed(:preparing, state => {
    if lack == "budget" { state.budget = none }
    if lack == "project" { state.projects.remove(1) }
    state.phase = :voting
  })

  expect is_opened == (lack == "nothing")
}

test "a project is saved under its own number" {
  expect not is_allowed(:preparing, state => state.projects.put(2, costing([60])[0]))
}

test "a ballot changes only while voting is open, and is never removed" {
  phase = any_phase()
  owner = each("ann", "bo")
  expect is_allowed(phase, state => state.ballots.put(owner, approving([]))) == (phase is :voting)
  expect not is_allowed(phase, state => state.ballots.remove("ann"))
}

test "a ballot is saved only for a resident" {
  expect not is_allowed(:voting, state => state.ballots.put("stranger", approving([1])))
}

test "a resident is never removed or renamed, whether or not she has voted" {
  (phase, key) = (any_phase(), each("ann", "bo"))
  expect not is_allowed(phase, state => state.residents.remove(key))
  expect not is_allowed(phase, state => {
    _ = state.residents.update(key, her => { her.name = "cy" })
  })
}

test "residents are enrolled, and codes replaced, only until voting closes" {
  (phase, name) = (any_phase(), each("ann", "bo", "cy"))
  expect is_allowed(phase, state => state.residents.put(name, resident(name, "new")))
    == (phase is :preparing | :voting)
}

test "a new resident's name is nobody else's, whatever key it's saved under" {
  expect not is_allowed(:voting, state => state.residents.put("cy", resident("A nn", "new")))
  expect not is_allowed(:voting, state => {
    state.residents.put("cy", resident("cy", "first"))
    state.residents.put("c y", resident("c y", "second"))
  })
}

test "the vote never goes back, and its outcome is final" {
  expect is_allowed(:voting, state => { state.phase = :counting })
  expect not is_allowed(:voting, state => { state.phase = :preparing })
  expect not is_allowed(:counting, state => { state.phase = :voting })
  expect not is_allowed(:counted(outcome_for(100)), state => {
    state.phase = :counted(outcome_for(99))
  })
}

// ## Publishing

fn closed_vote() -> State {
  var state = State { phase: :counting, budget: 100 }
  state.projects.put(1, costing([60])[0])
  state.ballots.put("ann", approving([1]))
  state
}

test "an outcome can be published again, in case the first try seemed to fail" {
  var state = closed_vote()
  tally = Tally.of(Frozen.of(state.papers()))
  for _ in 0..2 {
    state.publish(tally)
    expect state.outcome().rounds.map(round => round.project) == [1]
  }
}

test "an outcome isn't published if it's of another budget, or other projects, ballots or top-ups" {
  sim.allow_panics(1)
  saved = closed_vote().papers()
  other = each(
    Papers { ..saved, budget: 101 },
    Papers { ..saved, projects: costing([61]) },
    Papers { ..saved, ballots: [approving([])] },
    Papers { ..saved, minimum: 1 },
  )
  tally = Tally.of(Frozen.of(other))
  expect tasks.isolated(() => {
    var state = closed_vote()
    state.publish(tally)
    state.phase
  }) fails tasks.StopReport { .. }
}

// ## The roll
//
// These tests know whose name they've typed, so they don't rely on how the code compares names.

// Each row is one person's name, in different cases and widths. An accent or a Hangul syllable may
// also be typed in parts, so that a space can fall between them.
const spellings: List<[Text; 3]> = [
  ["王明12a", "王明１２Ａ", "王明1２A"],
  ["王明14a", "王明１４Ａ", "王明1４A"],
  ["Zoé", "ZOE\u{301}", "ｚｏÉ"],
  ["Zoe", "ZOE", "ｚｏｅ"],
  ["Żoe", "Z\u{307}OE", "żｏｅ"],
  ["이수", "\u{110b}\u{1175}\u{1109}\u{116e}", "이\u{1109}\u{116e}"],
  ["ガク", "ｶﾞｸ", "カ゛ク"],
]

// Every space and dot that a name may hold, and some invisible characters.
const fillers: List<Char> = (
  " \u{a0}\u{1680}\u{2000}\u{2001}\u{2002}\u{2003}\u{2004}\u{2005}\u{2006}"
    + "\u{2007}\u{2008}\u{2009}\u{200a}\u{200b}\u{202f}\u{205f}\u{3000}\u{feff}"
    + dots
    + "\u{ad}\u{34f}\u{1160}\u{200d}\u{2060}\u{3164}\u{fe0f}\u{e0100}"
).char_list()

type Person = Size where it < spellings.size
type Form = Size where it < 3
type Filler = Size where it < fillers.size
type Gaps = List<(u8, Filler)> where it.size <= 8
data Spelling { person: Person, form: Form, gaps: Gaps }

fn Spelling.name(self) -> Name {
  var chars = spellings[@person][@form].char_list()
  for (at, filler) in @gaps { chars.insert(Int(at) % (chars.size + 1), fillers[filler]) }
  chars.map(c => "{c}").join("")
}

type Step = enroll(Spelling) | reissue(Spelling)
data Entry { person: Person, name: Name, code: CodeHash, ballot: Ballot }

fn new_entry(spelling: Spelling) -> Entry {
  Entry {
    person: spelling.person,
    name: spelling.name(),
    code: codes.hash_of(codes.new_code()),
    ballot: approving([Random.below(100) + 1]),
  }
}

type Version = first | second

// The key that an earlier version saved a resident under. Both tell dots apart, and the first also
// tells some spacings apart.
fn Version.saved_key(self, name: Name) -> ResidentKey {
  match self {
    :first => unicode.words(unicode.name_key(unicode.nfkc(name))).join(" ")
    :second => {
      parts = unicode.nfkd(name)
      words = unicode.split_where(parts, c => c.is_space() or c is '\u{200b}' | '\u{feff}')
      unicode.name_key(words.join(""))
    }
  }
}

test "the roll agrees with a plain list of people, however their names are typed" (
  saved: List<(Version, Spelling)>,
  steps: List<Step>,
) {
  var state = State { phase: :voting }, model = List<Entry>()
  for (version, spelling) in saved {
    entry = new_entry(spelling)
    key = version.saved_key(entry.name)
    if state.residents.has(key) { continue }
    state.residents.insert(key, Resident { name: entry.name, code: entry.code })
    state.ballots.insert(key, entry.ballot)
    model.push(entry)
  }

  for step in steps {
    match step {
      :enroll(spelling) => enroll_in_both(edit state, edit model, new_entry(spelling))
      :reissue(spelling) => reissue_in_both(edit state, edit model, new_entry(spelling))
    }

    expect state.resident_count() == model.size and state.voter_count() == model.size
    for entry in model {
      expect state.name_of(entry.code) == entry.name
      expect state.ballot_of(entry.code) == entry.ballot
    }
  }
}

fn enroll_in_both(edit state: State, edit model: List<Entry>, given: Entry) {
  if model.any(entry => entry.person == given.person) {
    expect state.enroll(given.name, given.code) fails :name_taken
    return
  }

  state.enroll(given.name, given.code)
  state.confirm(given.code, given.ballot)
  model.push(given)
}

fn reissue_in_both(edit state: State, edit model: List<Entry>, given: Entry) {
  match model.count(entry => entry.person == given.person) {
    0 => expect state.reissue(given.name, given.code) fails :no_resident
    1 => {
      expect state.reissue(given.name, given.code) succeeds
      edit hers =
        model.first_where(entry => entry.person == given.person) else panic("she was counted")
      expect state.name_of(hers.code) fails :denied
      hers.code = given.code
    }
    else => expect state.reissue(given.name, given.code) fails :ambiguous
  }
}

test "no space, dot or invisible character, anywhere in a name, lets its owner enroll again" {
  person = each(0..spellings.size)
  var state = State {}
  state.enroll(spellings[person][0], codes.hash_of("1"))
  for form in 0..3 {
    for at in 0..=spellings[person][form].char_count() {
      for filler in 0..fillers.size {
        name = Spelling { person, form, gaps: [(u8(at), filler)] }.name()
        expect state.enroll(name, codes.hash_of("2")) fails :name_taken
      }
    }
  }
}
