// What RESULTS, ROUND and SHARE say with top-ups off.
import server/scenarios
import ./client { refusal, run, send, with_server }
import ./replies { no_share }
import ./votes { close_and_count, four_projects, open_for, Setup, two_projects, vote }

with scenarios

// Each of three voters has NT$100. Dee doesn't vote, so she has no share.
fn hold_vote() {
  _ = open_for(["ann", "bo", "cy", "dee"])
  vote("ann", "1 3")
  vote("bo", "3")
  vote("cy", "2 7")
  run("dee", "APPROVE 7")
  close_and_count()
}

test "the results explain each round" {
  with_server(() => {
    hold_vote()
    expect send("guest", "RESULTS") == """
      OK The vote funded 3 of 4 projects, with NT$280 of NT$300.
        3 residents voted, so each share was NT$100.
        Round 1: #1 長椅, NT$60, at up to NT$60 a supporter.
        Round 2: #2 Lights, NT$80, at up to NT$80 a supporter.
        Round 3: #3 Garden, NT$140, at up to NT$100 a supporter.
        Not funded: #7 Mural, NT$90. Its 1 supporter had too little left.
        Unspent: NT$20.
        ROUND explains a round, and SHARE shows where your own share went.
      """
    expect send("guest", "ROUND 1") == """
      OK Round 1 funded #1 長椅, NT$60.
        Its maximum charge, NT$60, was the lowest of any affordable project.
        1 supporter paid that much.
        #2 Lights, NT$80: Would have charged up to NT$80.
        #3 Garden, NT$140: Would have charged up to NT$70.
        #7 Mural, NT$90: Would have charged up to NT$90.
      """
    expect send("guest", "ROUND 3") == """
      OK Round 3 funded #3 Garden, NT$140.
        Its maximum charge, NT$100, was the lowest of any affordable project.
        1 supporter paid that much.
        1 supporter had less, and paid whatever was left.
        #7 Mural, NT$90: Out of reach. Its 1 supporter had too little left.
      """
    expect refusal("guest", "ROUND 4") == "no_round"
  })
}

test "a resident sees where her own share went" {
  with_server(() => {
    hold_vote()
    expect send("ann", "SHARE") == """
      OK Your share was NT$100.
        Round 1: #1 長椅, NT$60. You paid NT$60, which left NT$40.
        Round 3: #3 Garden, NT$140. You paid NT$40, which left NT$0.
        Unspent: NT$0.
      """
    expect send("cy", "SHARE") == """
      OK Your share was NT$100.
        Round 2: #2 Lights, NT$80. You paid NT$80, which left NT$20.
        Not funded: #7 Mural, NT$90. You paid nothing.
        Unspent: NT$20.
      """
    expect send("dee", "SHARE") == no_share
  })
}

test "a share is left whole if nothing is funded" {
  with_server(() => {
    _ = open_for(["ann"])
    run("ann", "CONFIRM")
    run("ann", "APPROVE 1")
    close_and_count()
    expect send("ann", "SHARE") == "OK Your share was NT$300.\n  Unspent: NT$300."
  })
}

test "a round says when it was a tie, and when an amount is rounded" {
  with_server(() => {
    with_tables = Setup { ..four_projects, projects: four_projects.projects + ["8 80 Tables"] }
    _ = open_for(["ann", "bo", "cy"], with_tables)
    for name in ["ann", "bo", "cy"] { vote(name, "8 2") }
    close_and_count()

    round = send("guest", "ROUND 1")
    expect round.contains("#2 Lights, NT$80.\n  Its maximum charge, about NT$26.67, was")
    expect round.ends_with(
      "#8 Tables, NT$80: Would have charged the same, but a tie goes to the lower number."
    )
  })
}

test "there are no results before the close, and a vote with no voters funds nothing" {
  with_server(() => {
    _ = open_for(["ann"])
    for line in ["RESULTS", "ROUND 1", "SHARE"] { expect refusal("ann", line) == "not_closed" }
    close_and_count()
    expect send("guest", "RESULTS").starts_with("""
      OK The vote funded 0 of 4 projects, with NT$0 of NT$300.
        Nobody voted.
        Not funded: #1 長椅, NT$60. Nobody approved it.
      """)
  })
}

test "a round's number is read as a project's is, before the count and after it" {
  with_server(() => {
    _ = open_for(["Ann"], two_projects)
    vote("Ann", "1")
    for line in ["ROUND 0", "ROUND 101"] { expect refusal("guest", line) == "bad_number" }
    expect refusal("guest", "ROUND 100") == "not_closed"

    close_and_count()
    for line in ["ROUND 0", "ROUND 101"] { expect refusal("guest", line) == "bad_number" }
    expect refusal("guest", "ROUND 100") == "no_round"
    expect send("guest", "ROUND #1").starts_with("OK Round 1 funded #1 Benches, NT$60.")
  })
}

test "only the last confirmed ballot counts, and a blank one still has a share" {
  with_server(() => {
    _ = open_for(["ann", "bo"])
    vote("ann", "1")
    run("ann", "UNAPPROVE 1")
    vote("ann", "2")
    run("ann", "APPROVE 1")
    run("bo", "CONFIRM")
    close_and_count()
    expect send("guest", "RESULTS").starts_with("""
      OK The vote funded 1 of 4 projects, with NT$80 of NT$300.
        2 residents voted, so each share was NT$150.
        Round 1: #2 Lights, NT$80, at up to NT$80 a supporter.
        Not funded: #1 長椅, NT$60. Nobody approved it.
      """)
  })
}
