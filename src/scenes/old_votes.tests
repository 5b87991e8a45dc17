// Votes that an earlier version saved, which are in test/old_votes.
import server/scenarios
import ./client { refusal, run, send, token, with_server_on }
import ./replies {
  banyan_listing, banyan_results, expect_mural_results, no_ballot, plain_first_round, plain_results,
  topped_up_results,
}
import ./votes { ballot_of, close_and_count, reissue, sign_in_organizer, sign_up, vote }

with scenarios

// ## Before spaces and dots were ignored in names
//
// The program of commit d9ad4c5 wrote these folders, before and after it counted one vote. Today's
// can't make them, since two of their residents have one name.

const old_open_vote = embed "../../test/old_votes/open/"
const old_counted_vote = embed "../../test/old_votes/counted/"

data OldResident { name: Text, code: Text, ballot: Text }

const old_residents: List<OldResident> = [
  OldResident {
    name: "王　明",
    code: "7306-43d7-c555-33d9-fa3e-4ce0-f5f8-f860",
    ballot: "#1 Benches, NT$200",
  },
  OldResident {
    name: "王明",
    code: "e491-c54d-cefe-82e7-b867-5479-83cc-43b4",
    ballot: "#2 Lights, NT$150",
  },
  OldResident {
    name: "林 美玲",
    code: "4872-e4a4-8137-8491-cfb8-66e2-9afd-8d54",
    ballot: "#1 Benches, NT$200\n  #2 Lights, NT$150",
  },
]

fn expect_kept(residents: [OldResident]) {
  expect send("guest", "STATUS").ends_with("Residents: 3\n  Confirmed ballots: 3\n  Top-ups: off")
  for resident in residents {
    expect ballot_of(resident.name, resident.code) == resident.ballot
  }
}

test "an old vote keeps its residents, whose names match however they're spaced" {
  with_server_on(old_open_vote, () => {
    expect_kept(old_residents)
    sign_in_organizer()
    for name in ["林美玲", "王 明"] { expect refusal("organizer", "ENROLL {name}") == "name_taken" }
    for name in ["王明", "王　明"] { expect refusal("organizer", "REISSUE {name}") == "ambiguous" }

    lin = old_residents[2]
    code = reissue("林美玲")
    expect ballot_of(lin.name, code) == lin.ballot
    expect refusal("laptop", "LOGIN {lin.code}") == "denied"
    expect_kept(old_residents[..2])
  })
}

test "an old vote has the same results, whichever version counts it" {
  was_counted = each(true, false)
  with_server_on(if was_counted { old_counted_vote } else { old_open_vote }, () => {
    sign_in_organizer()
    if not was_counted { close_and_count() }
    expect_kept(old_residents)
    expect send("guest", "PROJECTS") == """
      OK 2 projects.
        #1 Benches, NT$200. Approved by 2 of 3 voters.
        #2 Lights, NT$150. Approved by 2 of 3 voters.
      """
    expect send("guest", "RESULTS") == """
      OK The vote funded 1 of 2 projects, with NT$150 of NT$300.
        3 residents voted, so each share was NT$100.
        Round 1: #2 Lights, NT$150, at up to NT$75 a supporter.
        Not funded: #1 Benches, NT$200. Its 2 supporters had too little left.
        Unspent: NT$150.
        ROUND explains a round, and SHARE shows where your own share went.
      """
  })
}

// The program of commit 073aa0c wrote this folder, when dots still told names apart and a title
// could be invisible. Z˙ofia and · are enrolled too, and haven't voted.
const old_dotted_vote = embed "../../test/old_votes/dotted/"

test "an old vote keeps an invisible title, and residents whose names differ only by a dot" {
  with_server_on(old_dotted_vote, () => {
    expect send("guest", "PROJECTS")
      == "OK 3 projects.\n  #1 Benches, NT$200\n  #2 Lights, NT$100\n  #3 \u{200b}, NT$50"
    sign_in_organizer()
    expect refusal("organizer", "ENROLL 尤瑪達陸") == "name_taken"
    expect refusal("organizer", "REISSUE 尤瑪·達陸") == "ambiguous"
    expect ballot_of("尤瑪·達陸", "4d70-edd4-c2c4-42d1-d651-2e31-946b-14e6") == "#1 Benches, NT$200"
    expect ballot_of("尤瑪‧達陸", "3ac3-d6df-cab6-643e-a286-b5b1-8d3e-6268") == "#2 Lights, NT$100"
    expect send("phone", "LOGIN e247-a00b-3811-6a7f-2c82-69fb-fc3e-c75d") == "OK Hello, ·."

    close_and_count()
    expect send("guest", "RESULTS").starts_with("""
      OK The vote funded 1 of 3 projects, with NT$100 of NT$300.
        2 residents voted, so each share was NT$150.
        Round 1: #2 Lights, NT$100, at up to NT$100 a supporter.
      """)
  })
}

test "a name can be enrolled beside an old entry that it no longer matches" {
  with_server_on(old_dotted_vote, () => {
    sign_in_organizer()
    _ = sign_up("Żofia")
    vote("Żofia", "1")
    for name in ["Zofia", "Żofia"] { expect refusal("organizer", "ENROLL {name}") == "name_taken" }
    expect ballot_of("Z˙ofia", "382f-f485-9239-2a9d-b8ae-4b8a-eec0-19d4") == no_ballot
  })
}

// ## Before top-ups

// The program of commit 4d5dfb7, which had no top-ups, wrote these folders at three stages of the
// vote on four trees. Ann, Bo and Cy are enrolled in all three.
const old_trees_preparing = embed "../../test/old_votes/trees_preparing/"
const old_trees_open = embed "../../test/old_votes/trees_open/"
const old_trees_counted = embed "../../test/old_votes/trees_counted/"

const old_trees_codes: [Str; 3] = [
  "7d28-7b93-4d66-98cf-6a6c-9dba-e977-9dec", "3f71-ad9c-59c6-68dd-6da1-199d-f462-9494",
  "9037-32d8-7108-4121-368b-3a46-7fa6-0781",
]

test "an old vote that's being prepared has top-ups off, and can turn them on" {
  with_server_on(old_trees_preparing, () => {
    expect send("guest", "STATUS").ends_with("\n  Top-ups: off")
    for line in ["ORGANIZER {token}", "TOPUP 1", "OPEN"] { run("organizer", line) }
    for at, code in old_trees_codes {
      run("phone", "LOGIN {code}")
      vote("phone", "{at + 1}")
    }

    close_and_count()
    expect send("guest", "RESULTS") == topped_up_results
  })
}

test "an old vote that's open or counted has top-ups off, and the results that it always had" {
  was_counted = each(true, false)
  with_server_on(if was_counted { old_trees_counted } else { old_trees_open }, () => {
    expect send("guest", "STATUS").ends_with("\n  Top-ups: off")
    sign_in_organizer()
    if not was_counted { close_and_count() }
    expect send("guest", "RESULTS") == plain_results
    expect send("guest", "ROUND 1") == plain_first_round
    run("ann", "LOGIN {old_trees_codes[0]}")
    expect send("ann", "SHARE") == """
      OK Your share was NT$100.
        Round 1: #1 Tree, NT$60. You paid NT$60, which left NT$40.
        Unspent: NT$40.
      """
  })
}

// ## Before approvals were shown

// The program of commit a105c9d, which showed no approvals, held and counted the banyan vote.
const old_banyan_counted = embed "../../test/old_votes/banyan_counted/"

test "an old vote shows its approvals, and the results that it always had" {
  with_server_on(old_banyan_counted, () => {
    expect send("guest", "PROJECTS") == banyan_listing
    expect send("guest", "RESULTS") == banyan_results
    expect send("guest", "ROUND 1") == """
      OK Round 1 funded #1 Benches, NT$60.
        Its maximum charge, NT$60, was the lowest of any affordable project.
        1 supporter paid that much.
        #2 Lights, NT$110: Out of reach. Its 1 supporter had too little left.
        #3 Garden, NT$250: Out of reach. Its 2 supporters had too little left.
        #4 Mural, NT$10: Out of reach. Nobody approved it.
      """
  })
}

// ## Before what one or two supporters had left was hidden

// The program of commit 18b77e5, which showed those amounts, held and counted the mural vote.
const old_mural_counted = embed "../../test/old_votes/mural_counted/"
const old_mural_code = "5cf8-91fe-ecbd-c3f3-4d9c-22a8-928c-d830"

test "an old vote no longer tells what one or two supporters had left" {
  with_server_on(old_mural_counted, () => expect_mural_results(old_mural_code))
}
