// Runs the examples in README.md, and expects the replies that it shows.
import server/scenarios { close }
import ./client { last_word, send, token, wait_for_count, with_server }

with scenarios

const readme: Str = embed "../../README.md"

data Exchange { line: Text, reply: Text }

// In an example, a typed line follows a ">", and the indented lines below it are its reply.
fn example_under(heading: Str) -> List<Exchange> {
  rest = readme.cut_text("\n## {heading}\n").1 else panic("README.md has that heading")
  section = rest.cut_text("\n## ").0
  section.split_text("\n    > ")[1..].map(shown => {
    (line, reply) = shown.cut_text("\n\n").0.trim_end().cut_text("\n    ")
    Exchange { line, reply: (reply else panic("each line has a reply")).replace("\n    ", "\n") }
  })
}

test "the README's examples run as shown" {
  example = example_under(each("Running a vote", "Top-ups"))
  expect example.any(exchange => exchange.line == "SHARE")
  with_server(() => {
    var secrets = Map<Text, Text>()
    secrets["<token>"] = token
    for exchange in example {
      (verb, argument) = exchange.line.cut(' ')
      secret = secrets.get(argument else "")
      var reply =
        send("terminal", if secret is some(real) { "{verb} {real}" } else { exchange.line })
      if verb == "ENROLL" {
        (placeholder, code) = (exchange.reply.lines()[1].trim(), last_word(reply))
        reply = reply.replace(code, placeholder)
        secrets[placeholder] = code
      }

      expect reply == exchange.reply
      if verb == "CLOSE" { wait_for_count() }
      if verb == "QUIT" { close("terminal") }
    }
  })
}
