// What top-ups fund, and how the results explain them.
import server/scenarios
import ./client { run, send, with_server }
import ./replies { plain_first_round, plain_results, topped_up_results }
import ./votes { count_ballots, prepare, trees, voter_names }

with scenarios

test "top-ups spend what the count leaves, and the results explain each one" {
  with_server(() => {
    prepare(trees(300, [60, 110, 130, 10], minimum: 1))
    count_ballots(["1", "2", "3"])
    expect send("guest", "RESULTS") == topped_up_results
    expect send("guest", "ROUND 1") == plain_first_round
    expect send("guest", "ROUND 2") == """
      OK Round 2 funded #2 Tree, NT$110.
        First, every share was topped up by NT$10, the least that made an eligible project affordable.
        Its maximum charge, NT$110, was the lowest of any affordable project.
        1 supporter paid that much.
        #3 Tree, NT$130: Out of reach. Its 1 supporter had too little left.
        #4 Tree, NT$10: Nobody approved it.
      """
  })
}

const imaginary =
  "Top-ups are imaginary, so unspent shares add up to more than is left of the budget."

test "a resident's share totals the top-ups before each of her rounds, and after the last" {
  with_server(() => {
    prepare(trees(300, [60, 110, 130, 10], minimum: 1))
    count_ballots(["1", "2", "3"])
    expect send("ann", "SHARE") == """
      OK Your share was NT$100.
        Round 1: #1 Tree, NT$60. You paid NT$60, which left NT$40.
        Topped up by NT$30, to NT$70.
        Unspent: NT$70.
        {imaginary}
      """
    expect send("bo", "SHARE") == """
      OK Your share was NT$100.
        Topped up by NT$10, to NT$110.
        Round 2: #2 Tree, NT$110. You paid NT$110, which left NT$0.
        Topped up by NT$20, to NT$20.
        Unspent: NT$20.
        {imaginary}
      """
  })
}

test "a blank ballot is topped up like any other" {
  minimum = each(1, 2)
  with_server(() => {
    prepare(trees(400, [110, 250], minimum))
    count_ballots(["1", "2", "2", ""])
    expect send("di", "SHARE") == """
      OK Your share was NT$100.
        Topped up by NT$25, to NT$125.
        Unspent: NT$125.
        {imaginary}
      """
  })
}

test "nothing is topped up once top-ups are turned off again" {
  with_server(() => {
    prepare(trees(300, [60, 110, 130, 10], minimum: 1))
    run("organizer", "TOPUP OFF")
    count_ballots(["1", "2", "3"])
    expect send("guest", "RESULTS") == plain_results
  })
}

test "with a minimum of 1, one supporter is enough for a top-up" {
  with_server(() => {
    prepare(trees(400, [110, 250], minimum: 1))
    count_ballots(["1", "2", "2", ""])
    expect send("guest", "RESULTS").contains("""
      so each share was NT$100.
        Top-up: NT$10 for every share.
        Round 1: #1 Tree, NT$110, at up to NT$110 a supporter.
        Top-up: NT$15 for every share.
        Round 2: #2 Tree, NT$250, at up to NT$125 a supporter.
        Unspent: NT$40.
      """)
  })
}

test "a project with too few supporters isn't funded, though a top-up gives them enough" {
  with_server(() => {
    prepare(trees(400, [110, 250], minimum: 2))
    count_ballots(["1", "2", "2", ""])
    expect send("guest", "RESULTS").contains("""
      so each share was NT$100.
        Top-up: NT$25 for every share.
        Round 1: #2 Tree, NT$250, at up to NT$125 a supporter.
        Not funded: #1 Tree, NT$110. It had 1 supporter, and top-ups need 2.
        Unspent: NT$150.
      """)
    expect send("guest", "ROUND 1")
      .ends_with("\n  #1 Tree, NT$110: It had 1 supporter, and top-ups need 2.")
  })
}

test "when a top-up makes two projects affordable, the lower charge may leave no room for the other" {
  with_server(() => {
    prepare(trees(100, [34, 67], minimum: 1))
    count_ballots(["1", "2", "2"])
    expect send("guest", "RESULTS").contains("""
      so each share was about NT$33.33.
        Top-up: NT$1 for every share.
        Round 1: #2 Tree, NT$67, at up to NT$33.50 a supporter.
        Not funded: #1 Tree, NT$34. It cost more than the NT$33 left in the budget.
        Unspent: NT$33.
      """)
    expect send("guest", "ROUND 1").ends_with("\n  #1 Tree, NT$34: Would have charged up to NT$34.")
    expect send("bo", "SHARE").ends_with("\n  Unspent: about NT$0.83.\n  {imaginary}")
    expect send("ann", "SHARE").contains("""
      Topped up by NT$1, to about NT$34.33.
        Not funded: #1 Tree, NT$34. You paid nothing.
      """)
  })
}

test "a round that needs no top-up shows none" {
  with_server(() => {
    prepare(trees(400, [150, 150], minimum: 1))
    count_ballots(["1", "2", "", ""])
    expect send("guest", "RESULTS").contains("""
      so each share was NT$100.
        Top-up: NT$50 for every share.
        Round 1: #1 Tree, NT$150, at up to NT$150 a supporter.
        Round 2: #2 Tree, NT$150, at up to NT$150 a supporter.
        Unspent: NT$100.
      """)
    expect send("guest", "ROUND 1").ends_with("but a tie goes to the lower number.")
    expect send("guest", "ROUND 2") == """
      OK Round 2 funded #2 Tree, NT$150.
        Its maximum charge, NT$150, was the lowest of any affordable project.
        1 supporter paid that much.
      """
  })
}

test "a project that costs more than is left isn't funded, however much its supporters hold" {
  with_server(() => {
    prepare(trees(300, [301, 250], minimum: 1))
    count_ballots(["1", "1", "1 2"])
    expect send("guest", "RESULTS").contains("""
      so each share was NT$100.
        Top-up: NT$150 for every share.
        Round 1: #2 Tree, NT$250, at up to NT$250 a supporter.
        Not funded: #1 Tree, NT$301. It cost more than the NT$50 left in the budget.
        Unspent: NT$50.
      """)
    expect send("guest", "ROUND 1")
      .ends_with("\n  #1 Tree, NT$301: It cost more than the NT$300 left in the budget.")
  })
}

test "the minimum doesn't apply before a top-up" {
  with_server(() => {
    prepare(trees(400, [50, 250], minimum: 3))
    count_ballots(["1", "2", "2", ""])
    expect send("guest", "RESULTS").contains("""
      so each share was NT$100.
        Round 1: #1 Tree, NT$50, at up to NT$50 a supporter.
        Not funded: #2 Tree, NT$250. It had 2 supporters, and top-ups need 3.
        Unspent: NT$350.
      """)
    for name in voter_names { expect not send(name, "SHARE").contains("Top") }
  })
}

test "with no ballots, nothing is funded or topped up" {
  with_server(() => {
    prepare(trees(400, [50, 250], minimum: 1))
    count_ballots([])
    expect send("guest", "RESULTS").starts_with("""
      OK The vote funded 0 of 2 projects, with NT$0 of NT$400.
        Nobody voted.
        Not funded: #1 Tree, NT$50. Nobody approved it.
        Not funded: #2 Tree, NT$250. Nobody approved it.
        Unspent: NT$400.
      """)
  })
}
