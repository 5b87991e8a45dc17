// The replies that scenes on several topics expect.

pub const confirmed_heading = "OK Confirmed. This ballot counts, unless you confirm another."
pub const ballot_heading = "OK This is your confirmed ballot."
pub const redrafted_heading = "OK This draft won't count until you CONFIRM it."
pub const draft_heading = "\n  Your draft, which won't count until you CONFIRM it:"
pub const no_ballot = "OK You have no confirmed ballot."
pub const no_share = "OK You didn't confirm a ballot, so you had no share."
pub const goodbye_with_draft = "OK Goodbye. Your draft wasn't confirmed, so it doesn't count."

pub const setup_warning =
  "ERR check_setup An earlier line was refused. Check STATUS and PROJECTS, and then OPEN again."

// How a reply lists each of `votes.two_projects`.
pub const benches = "\n  #1 Benches, NT$60"
pub const lights = "\n  #2 Lights, NT$110"
