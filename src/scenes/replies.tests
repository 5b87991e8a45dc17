// The replies that scenes on several topics expect. Each set of results is expected both of a new
// vote and of the same one as an earlier version saved it.
import ./client { run, send }
import ./votes { sign_in_organizer }

pub const confirmed_heading = "OK Confirmed. This ballot counts, unless you confirm another."
pub const ballot_heading = "OK This is your confirmed ballot."
pub const redrafted_heading = "OK This draft won't count until you CONFIRM it."
pub const draft_heading = "\n  Your draft, which won't count until you CONFIRM it:"
pub const no_ballot = "OK You have no confirmed ballot."
pub const no_share = "OK You didn't confirm a ballot, so you had no share."
pub const goodbye_with_draft = "OK Goodbye. Your draft wasn't confirmed, so it doesn't count."

pub const setup_warning =
  "ERR check_setup An earlier line was refused. Check STATUS and PROJECTS, and then OPEN again."

// How a reply lists each of `votes.two_projects`.
pub const benches = "\n  #1 Benches, NT$60"
pub const lights = "\n  #2 Lights, NT$110"

// ## The vote on four trees

pub const topped_up_results = """
  OK The vote funded 3 of 4 projects, with NT$300 of NT$300.
    3 residents voted, so each share was NT$100.
    Round 1: #1 Tree, NT$60, at up to NT$60 a supporter.
    Top-up: NT$10 for every share.
    Round 2: #2 Tree, NT$110, at up to NT$110 a supporter.
    Top-up: NT$20 for every share.
    Round 3: #3 Tree, NT$130, at up to NT$130 a supporter.
    Not funded: #4 Tree, NT$10. Nobody approved it.
    Unspent: NT$0.
    ROUND explains a round, and SHARE shows where your own share went.
  """

pub const plain_results = """
  OK The vote funded 1 of 4 projects, with NT$60 of NT$300.
    3 residents voted, so each share was NT$100.
    Round 1: #1 Tree, NT$60, at up to NT$60 a supporter.
    Not funded: #2 Tree, NT$110. Its 1 supporter had too little left.
    Not funded: #3 Tree, NT$130. Its 1 supporter had too little left.
    Not funded: #4 Tree, NT$10. Nobody approved it.
    Unspent: NT$240.
    ROUND explains a round, and SHARE shows where your own share went.
  """

pub const plain_first_round = """
  OK Round 1 funded #1 Tree, NT$60.
    Its maximum charge, NT$60, was the lowest of any affordable project.
    1 supporter paid that much.
    #2 Tree, NT$110: Out of reach. Its 1 supporter had too little left.
    #3 Tree, NT$130: Out of reach. Its 1 supporter had too little left.
    #4 Tree, NT$10: Out of reach. Nobody approved it.
  """

// ## The banyan vote

pub const banyan_listing = """
  OK 4 projects.
    #1 Benches, NT$60. Approved by 1 of 3 voters.
    #2 Lights, NT$110. Approved by 1 of 3 voters.
    #3 Garden, NT$250. Approved by 2 of 3 voters.
    #4 Mural, NT$10. Approved by 0 of 3 voters.
  """

pub const banyan_results = """
  OK The vote funded 1 of 4 projects, with NT$60 of NT$300.
    3 residents voted, so each share was NT$100.
    Round 1: #1 Benches, NT$60, at up to NT$60 a supporter.
    Not funded: #2 Lights, NT$110. Its 1 supporter had too little left.
    Not funded: #3 Garden, NT$250. Its 2 supporters had too little left.
    Not funded: #4 Mural, NT$10. Nobody approved it.
    Unspent: NT$240.
    ROUND explains a round, and SHARE shows where your own share went.
  """

// ## The mural vote

pub const mural_round = """
  OK Round 1 funded #1 Park, NT$100,000.
    Its maximum charge, NT$500, was the lowest of any affordable project.
    200 supporters paid that much.
    #2 Mural, NT$50,000: Out of reach. Its 1 supporter had too little left.
    #3 Stage, NT$50,000: Out of reach. Its 2 supporters had too little left.
    #4 Pond, NT$50,000: Out of reach. Its 3 supporters had NT$3,000 left.
  """

pub fn expect_mural_results(anns_code: Str) {
  run("Ann", "LOGIN {anns_code}")
  sign_in_organizer()
  for visitor in ["guest", "Ann", "organizer"] {
    expect send(visitor, "RESULTS") == """
      OK The vote funded 1 of 4 projects, with NT$100,000 of NT$400,000.
        400 residents voted, so each share was NT$1,000.
        Round 1: #1 Park, NT$100,000, at up to NT$500 a supporter.
        Not funded: #2 Mural, NT$50,000. Its 1 supporter had too little left.
        Not funded: #3 Stage, NT$50,000. Its 2 supporters had too little left.
        Not funded: #4 Pond, NT$50,000. Its 3 supporters had NT$1,500 left.
        Unspent: NT$300,000.
        ROUND explains a round, and SHARE shows where your own share went.
      """
    expect send(visitor, "ROUND 1") == mural_round
  }

  expect send("Ann", "SHARE") == """
    OK Your share was NT$1,000.
      Round 1: #1 Park, NT$100,000. You paid NT$500, which left NT$500.
      Not funded: #2 Mural, NT$50,000. You paid nothing.
      Unspent: NT$500.
    """
}
