// Enrolling residents and replacing their codes, however their names are typed.
import server/scenarios
import ./client { last_word, refusal, run, send, token, with_server }
import ./votes {
  ballot_of, close_and_count, open_for, prepare, prepare_for, reissue, Setup, sign_up, two_projects,
  vote,
}

with scenarios

test "a resident signs in with her latest code, and with no other" {
  with_server(() => {
    prepare()
    (old_code, other_code) = (sign_up("王小明"), sign_up("bo"))
    expect old_code.size == 39 and old_code != other_code
    new_code = reissue("王小明")

    for code in [old_code, token, "0"] { expect refusal("with {code}", "LOGIN {code}") == "denied" }
    expect send("phone", "LOGIN {new_code.upper_ascii()}").starts_with("OK Hello, 王小明.")
    expect refusal("phone", "ORGANIZER {new_code}") == "denied"
  })
}

test "a resident is enrolled only once, however her name is typed" {
  with_server(() => {
    prepare()
    run("organizer", "ENROLL Ann Lin")
    expect refusal("organizer", "ENROLL ann　ｌｉｎ") == "name_taken"
    expect refusal("organizer", "REISSUE Bo") == "no_resident"
    expect send("guest", "STATUS").contains("Residents: 1")
  })
}

test "a space in a name doesn't give a resident a second share" {
  with_server(() => {
    _ = open_for(["王　明"], Setup { budget: 300, projects: ["1 200 Benches", "2 150 Lights"] })
    expect refusal("organizer", "ENROLL 王明") == "name_taken"
    _ = sign_up("陳志明")
    vote("王　明", "1")
    vote("陳志明", "2")
    close_and_count()
    expect send("guest", "RESULTS").starts_with("""
      OK The vote funded 1 of 2 projects, with NT$150 of NT$300.
        2 residents voted, so each share was NT$150.
        Round 1: #2 Lights, NT$150, at up to NT$150 a supporter.
      """)
  })
}

test "a resident gets a new code however her name is spaced" {
  with_server(() => {
    codes = open_for(["王　明"])
    vote("王　明", "2")
    reply = send("organizer", "REISSUE 王明")
    expect reply.starts_with("OK ")
    expect refusal("guest", "LOGIN {codes[0]}") == "denied"
    expect ballot_of("王　明", last_word(reply)) == "#2 Lights, NT$80"
  })
}

test "spaces that come with pasted text don't make a name, or a different one" {
  with_server(() => {
    prepare()
    run("organizer", "ENROLL 林美玲")
    for name in ["林 美玲", "林　美　玲", "林美玲\u{200b}", "\u{feff}林美玲"] {
      expect refusal("organizer", "ENROLL {name}") == "name_taken"
    }

    expect refusal("organizer", "ENROLL \u{200b}") == "bad_text"
    expect send("guest", "STATUS").contains("Residents: 1\n")
  })
}

test "a letter or an address tells residents apart, but spacing, case and width don't" {
  (name, same, other) = each(
    ("Lin Mei Ling", "lin meiling", "Lin Mei Lin"),
    ("王小明 12號", "王小明１２號", "王小明 14號"),
  )
  with_server(() => {
    prepare()
    run("organizer", "ENROLL {name}")
    expect refusal("organizer", "ENROLL {same}") == "name_taken"
    run("organizer", "ENROLL {other}")
  })
}

test "a name is the same with any dot, but a hyphen or an accent makes another" {
  with_server(() => {
    prepare(two_projects)
    run("organizer", "ENROLL 尤瑪·達陸")
    for name in ["尤瑪‧達陸", "尤瑪．達陸", "尤瑪˙達陸", "尤瑪 達陸"] {
      expect refusal("organizer", "ENROLL {name}") == "name_taken"
    }

    code = reissue("尤瑪・達陸")
    expect send("phone", "LOGIN {code}") == "OK Hello, 尤瑪·達陸."
    for name in ["王小明 1-2號", "王小明 12號", "Zofia", "Żofia"] {
      run("organizer", "ENROLL {name}")
    }
  })
}

test "an ellipsis tells names apart, though three dots don't" {
  with_server(() => {
    _ = prepare_for(["Ann"], two_projects)
    run("organizer", "ENROLL 王明")
    expect refusal("organizer", "ENROLL 王...明") == "name_taken"
    for name in ["王…明", "王‥明"] { run("organizer", "ENROLL {name}") }
    expect refusal("organizer", "ENROLL 王 … 明") == "name_taken"
    expect send("guest", "STATUS").contains("Residents: 4\n")
  })
}

test "invisible characters don't make a name, or a different one" {
  with_server(() => {
    prepare(two_projects)
    run("organizer", "ENROLL 王明")
    for name in ["王\u{2060}明", "王\u{ad}明", "王\u{e0100}明"] {
      expect refusal("organizer", "ENROLL {name}") == "name_taken"
    }

    for name in ["\u{2060}", "·", "王\u{200e}明"] {
      expect refusal("organizer", "ENROLL {name}") == "bad_text"
    }
  })
}
