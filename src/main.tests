// How the server and its connections begin and end. The scenes of a vote itself are in scenes/.
import server/scenarios {
  checkpoint, close, run_command, send_sigterm, start_command, wait, write_bytes,
}
import ./scenes/client {
  greeting, refusal, run, send, server_settings, token, wait_for_server, with_server,
}
import ./scenes/replies { benches, lights }
import ./scenes/votes { enroll, prepare, prepare_for, two_projects, vote }

with scenarios

test "a visitor is greeted, lists the projects and leaves" {
  with_server(() => {
    reply = write_bytes("visitor", "\nPROJECTS\nQUIT\n", 1s)
    expect reply.bytes() == "{greeting}OK 0 projects.\r\n\r\nOK Goodbye.\r\n\r\n"
    expect reply.is_closed()
  })
}

test "a stranger's line that isn't a command closes the connection" {
  with_server(() => {
    reply = write_bytes("stranger", "EHLO there\nPROJECTS\n", 1s)
    expect reply.bytes().utf8_lossy().trim_prefix(greeting).starts_with("ERR unknown ")
    expect not reply.bytes().contains("projects")
    expect reply.is_closed()
  })
}

test "a client is told why the server hangs up" {
  with_server(() => {
    expect send("talker", "x".repeat(5_000)).starts_with("ERR too_long ")

    expect send("sleeper", "PROJECTS").starts_with("OK ")
    wait(31m, jumps: 4)
    expect write_bytes("sleeper", "", 1s).bytes().starts_with("ERR idle ")
  })
}

test "a shutdown doesn't wait for an idle client" {
  with_server(() => {
    expect send("visitor", "PROJECTS").starts_with("OK ")
    since = checkpoint()
    send_sigterm()
    expect since.exit_codes() == [0]
    expect checkpoint().at - since.at < 1000
  })
}

test "a second server doesn't start on a folder that's in use, or without a token" {
  scenarios.run(main, autostart: false, () => {
    _ = start_command("ORGANIZER_TOKEN={token} --listen 127.0.0.1:8090 --data data")
    wait_for_server()
    _ = prepare_for(["Ann"], two_projects)

    on_same_folder = run_command("ORGANIZER_TOKEN={token} --listen 127.0.0.1:8091 --data data")
    expect on_same_folder.exit_code == 3
    without_token = run_command("--listen 127.0.0.1:8091 --data another")
    expect without_token.exit_code == 2
    for second in [on_same_folder, without_token] {
      expect not (second.stdout + second.stderr).contains("listening on")
    }

    expect send("guest", "PROJECTS") == "OK 2 projects.{benches}{lights}"
  })
}

// ## A full server

fn with_room_for(connections: Int, scenario: fn()) {
  scenarios.run(() => {
    run_server(listener.Options { ..talk.options, max_connections: connections }) catch _ {
      return 1
    }

    0
  }, settings: server_settings, scenario)
}

test "guests who have gone quiet don't keep a resident from voting" {
  with_room_for(3, () => {
    prepare()
    code = enroll("ann")
    run("organizer", "OPEN")
    for guest in ["guest 1", "guest 2"] { run(guest, "PROJECTS") }
    wait(10s)

    expect send("ann", "LOGIN {code}") == "OK Hello, ann."
    vote("ann", "1")
  })
}

table Action | line: Str {
  blank      | ""
  browse     | "PROJECTS"
  sign_in    | "LOGIN <code>"
  organize   | "ORGANIZER <token>"
  approve    | "APPROVE 1"
  unapprove  | "UNAPPROVE 1"
  review     | "BALLOT"
  confirm    | "CONFIRM"
  share      | "SHARE"
}

type Actions = List<Action> where it.size <= 6

// A visitor takes the server's only place, does these things and goes quiet. Then another arrives.
fn expect_right_one_stays(actions: [Action], is_closed: Bool) {
  with_room_for(1, () => {
    prepare()
    code = enroll("ann")
    run("organizer", "OPEN")
    if is_closed { run("organizer", "CLOSE") }
    close("organizer")
    wait(1s)

    run("first", "STATUS")
    var is_resident = false, is_at_work = false
    for action in actions {
      _ = send("first", action.line.replace("<code>", code).replace("<token>", token))
      match action {
        :sign_in | :organize => {
          is_resident = action is :sign_in
          is_at_work = true
        }
        :approve | :unapprove if is_resident and not is_closed => is_at_work = true
        :confirm if is_resident and not is_closed => is_at_work = false
        :share if is_resident and is_closed => is_at_work = false
        else => {}
      }
    }

    wait(10s)
    served = "OK #2 Lights, NT$80"
    expect refusal("next", "PROJECT 2") == if is_at_work { "busy" } else { served }
    expect refusal("first", "PROJECT 2") == if is_at_work { served } else { "idle" }
  })
}

test "on a full server, only the organizer and a resident who hasn't finished keep a quiet place" (
  actions: Actions,
  is_closed: Bool,
) {
  expect_right_one_stays(actions, is_closed)
}

test "a resident keeps her place until she confirms or sees her share, and again if she redrafts" {
  actions: List<Action> = [:sign_in, :confirm, :review, :unapprove, :share, :sign_in]
  expect_right_one_stays(actions[..each(1..=actions.size)], each(false, true))
}
