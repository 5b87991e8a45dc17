// Parses a line into a command.
import unicode
import ./codes { CodeHash }
import ./names { Name }
import ./project { Description, Dollars, Project, ProjectNumber, Title }
import ./refusal { Refusal }
import ./top_up { Minimum }
import ./typed { is_space_or_invisible, narrowed }

// The first word of each command, and what HELP says about it.
pub table Verb | arguments: Str                  | purpose: Str {
  help         | ""                              | "Lists the commands."
  status       | ""                              | "Says what stage the vote is at."
  projects     | ""                              | "Lists the projects."
  project      | "number"                        | "Describes one project."
  login        | "code"                          | "Signs in as a resident."
  approve      | "number ..."                    | "Adds projects to your draft ballot."
  unapprove    | "number ..."                    | "Takes projects off your draft ballot."
  ballot       | ""                              | "Shows your confirmed ballot and your draft."
  confirm      | ""                              | "Casts your draft, in place of any earlier ballot."
  results      | ""                              | "Shows what was funded, once voting has closed."
  round        | "number"                        | "Explains one round of the count."
  share        | ""                              | "Shows where your own share went."
  quit         | ""                              | "Leaves."
  organizer    | "token"                         | "Signs in as the organizer, who may use the rest."
  budget       | "dollars"                       | "Sets the budget."
  topup        | "minimum | OFF"                 | "Tops up shares, for projects with that many supporters."
  propose      | "number dollars title [| text]" | "Adds a project."
  withdraw     | "number"                        | "Removes a project."
  enroll       | "name"                          | "Adds a resident, and shows a new secret code."
  reissue      | "name"                          | "Replaces a resident's code."
  open         | ""                              | "Opens voting, and fixes the budget and the projects."
  close        | ""                              | "Closes voting for good, and starts the count."
}

// Commands are grouped by who may use them.
pub type Command =
  | query(Query)
  | vote(ResidentCommand)
  | organize(OrganizerCommand)
  | sign_in(CodeHash)
  | sign_in_organizer(token: Text)
  | quit

pub type Query = help | status | projects | project(ProjectNumber) | results | round(Int)

pub type ResidentCommand = mark(List<ProjectNumber>, is_approved: Bool) | review | confirm | share

pub type OrganizerCommand =
  | set_budget(Dollars)
  | set_top_ups(Minimum?)
  | propose(Project)
  | withdraw(ProjectNumber)
  | enroll(Name)
  | reissue(Name)
  | open
  | warn_before_opening  // Nobody types this. It stands in for an OPEN, as warning.stet decides.
  | close

// Returns none for a blank line.
pub fn parse(line: [u8]) -> Command? {
  (word, rest) = first_word(line.utf8() else fail Refusal.unknown)
  if word.is_empty() { return none }
  verb = Verb.from_name(narrowed(word).lower_ascii()) else fail Refusal.unknown
  if rest.is_empty() != verb.arguments.is_empty() { fail Refusal.usage }

  match verb {
    :help => :query(:help)
    :status => :query(:status)
    :projects => :query(:projects)
    :project => :query(:project(parse_number(rest)))
    :login => :sign_in(codes.hash_of(rest))
    :approve => :vote(:mark(parse_numbers(rest), true))
    :unapprove => :vote(:mark(parse_numbers(rest), false))
    :ballot => :vote(:review)
    :confirm => :vote(:confirm)
    :results => :query(:results)
    :round => :query(:round(parse_number(rest)))
    :share => :vote(:share)
    :quit => :quit
    :organizer => :sign_in_organizer(rest)
    :budget => :organize(:set_budget(parse_dollars(rest)))
    :topup => :organize(:set_top_ups(parse_minimum(rest)))
    :propose => :organize(:propose(parse_project(rest)))
    :withdraw => :organize(:withdraw(parse_number(rest)))
    :enroll => :organize(:enroll(parse_name(rest)))
    :reissue => :organize(:reissue(parse_name(rest)))
    :open => :organize(:open)
    :close => :organize(:close)
  }
}

fn parse_project(text: Str) -> Project {
  (number, after_number) = first_word(text)
  (cost, words) = first_word(after_number)
  if words.is_empty() { fail Refusal.usage }
  (title, description) = words.cut('|')
  Project {
    number: parse_number(number),
    cost: parse_dollars(cost),
    title: parse_title(unicode.trim(title)),
    description: Description.of(unicode.trim(description else "")) else fail Refusal.bad_text,
  }
}

// Replies show a project's number after a #, so it may be typed that way too.
fn parse_number(word: Str) -> ProjectNumber {
  digits = word.strip_prefix("#") else word.trim_prefix("＃")
  number = value_of(digits) else fail Refusal.bad_number
  ProjectNumber.of(number) else fail Refusal.bad_number
}

fn parse_numbers(text: Str) -> List<ProjectNumber> { unicode.words(text).map(parse_number) }

fn parse_dollars(word: Str) -> Dollars {
  dollars = value_of(word) else fail Refusal.bad_dollars
  Dollars.of(dollars) else fail Refusal.bad_dollars
}

// Returns none for OFF.
fn parse_minimum(word: Str) -> Minimum? {
  if narrowed(word).lower_ascii() == "off" { return none }
  supporters = value_of(word) else fail Refusal.bad_minimum
  Minimum.of(supporters) else fail Refusal.bad_minimum
}

// Other digits are refused, since narrowing would run "①③" together as 13, and "10⁶" as 106.
fn value_of(digits: Str) -> Int? {
  if not digits.chars.all(c => c is '0'..='9' | '０'..='９') { return none }
  narrowed(digits).parse_digits(10)
}

fn parse_title(text: Str) -> Title {
  // Title itself allows this, since an earlier version may have saved such a title.
  if text.chars.all(is_space_or_invisible) { fail Refusal.bad_text }
  Title.of(text) else fail Refusal.bad_text
}

fn parse_name(text: Str) -> Name {
  name = Name.of(text) else fail Refusal.bad_text

  // Name itself allows this, since an earlier version may have saved such a name.
  if names.key_of(name).is_empty() { fail Refusal.bad_text }
  name
}

// Returns the first word and the rest, without the spaces around them.
fn first_word(text: Str) -> (Str, Str) {
  (word, rest) = unicode.split_prefix_where(unicode.trim(text), c => not c.is_space())
  (word, unicode.trim(rest))
}
