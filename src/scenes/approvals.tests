// How many voters approved each project, as PROJECTS and PROJECT show it.
import server/scenarios
import ./client { refusal, run, send, with_server }
import ./replies { ballot_heading, banyan_listing, banyan_results }
import ./votes {
  close_and_count, close_without_saving_count, count_ballots, open_for, prepare, prepare_for, Setup,
  trees, vote, voter_names,
}

with scenarios

const banyan = Setup {
  budget: 300,
  projects: ["1 60 Benches | Under the banyan", "2 110 Lights", "3 250 Garden", "4 10 Mural"],
}

// Di doesn't vote, and voting stays open.
fn vote_on_banyan() {
  _ = open_for(voter_names, banyan)
  vote("ann", "1 3")
  vote("bo", "3")
  vote("cy", "2")
}

const banyan_projects: [Str; 4] = [
  "#1 Benches, NT$60", "#2 Lights, NT$110", "#3 Garden, NT$250", "#4 Mural, NT$10",
]

fn expect_approvals(visitor: Str, figures: [Int; 4], voters: Str) {
  var listed: Text = "OK 4 projects."
  for at, project in banyan_projects {
    approval = "Approved by {figures[at]} of {voters}."
    description = if at == 0 { "\n  Under the banyan" } else { "" }
    expect send(visitor, "PROJECT {at + 1}") == "OK {project}{description}\n  {approval}"
    listed += "\n  {project}. {approval}"
  }

  expect send(visitor, "PROJECTS") == listed
  expect refusal(visitor, "PROJECT 9") == "no_project"
}

fn expect_no_approvals(visitor: Str) {
  expect send(visitor, "PROJECTS") == "OK 4 projects.\n  {banyan_projects.join("\n  ")}"
  expect send(visitor, "PROJECT 1") == "OK #1 Benches, NT$60\n  Under the banyan"
  expect refusal(visitor, "PROJECT 9") == "no_project"
}

test "everyone sees how many voters approved each project, whether it won or lost" {
  with_server(() => {
    vote_on_banyan()
    close_and_count()
    for visitor in ["guest", "di", "organizer"] {
      expect send(visitor, "PROJECTS") == banyan_listing
      expect_approvals(visitor, [1, 1, 2, 0], "3 voters")
    }

    expect send("guest", "RESULTS") == banyan_results
    expect send("ann", "BALLOT") == "{ballot_heading}\n  #1 Benches, NT$60\n  #3 Garden, NT$250"
    expect send("ann", "SHARE") == """
      OK Your share was NT$100.
        Round 1: #1 Benches, NT$60. You paid NT$60, which left NT$40.
        Not funded: #3 Garden, NT$250. You paid nothing.
        Unspent: NT$40.
      """
  })
}

test "a blank ballot makes a voter, who approves nothing" {
  with_server(() => {
    vote_on_banyan()
    run("di", "CONFIRM")
    close_and_count()
    expect_approvals("guest", [1, 1, 2, 0], "4 voters")
  })
}

test "a voter approves by her last confirmed ballot, whatever her draft or her code" {
  with_server(() => {
    vote_on_banyan()
    run("ann", "UNAPPROVE 1 3")
    vote("ann", "2")
    run("bo", "APPROVE 4")
    run("organizer", "REISSUE cy")
    close_and_count()
    expect_approvals("guest", [0, 2, 1, 0], "3 voters")
  })
}

test "with top-ups on, a project's approvals are shown though RESULTS leaves them out" {
  with_server(() => {
    prepare(trees(100, [34, 67], minimum: 1))
    count_ballots(["1", "2", "2"])
    expect send("guest", "RESULTS")
      .contains("#1 Tree, NT$34. It cost more than the NT$33 left in the budget.\n")
    expect send("guest", "PROJECT 1") == "OK #1 Tree, NT$34\n  Approved by 1 of 3 voters."
    expect send("guest", "PROJECT 2") == "OK #2 Tree, NT$67\n  Approved by 2 of 3 voters."
  })
}

test "a single voter's approvals are shown, though the count had no rounds" {
  with_server(() => {
    _ = open_for(voter_names, Setup { ..banyan, budget: 5 })
    vote("ann", "1")
    close_and_count()
    expect refusal("guest", "ROUND 1") == "no_round"
    expect_approvals("guest", [1, 0, 0, 0], "1 voter")
  })
}

test "a vote with no voters shows no approvals" {
  with_server(() => {
    _ = prepare_for(voter_names, banyan)
    expect_no_approvals("guest")
    run("organizer", "OPEN")
    close_and_count()
    expect send("guest", "RESULTS").contains("\n  Nobody voted.\n")
    expect_no_approvals("guest")
  })
}

test "nobody sees approvals until the count is saved" {
  with_server(() => {
    vote_on_banyan()
    for visitor in ["guest", "ann", "organizer"] { expect_no_approvals(visitor) }
    _ = close_without_saving_count()
    for visitor in ["guest", "ann", "organizer"] { expect_no_approvals(visitor) }
    expect refusal("guest", "RESULTS") == "counting"
  })
}
