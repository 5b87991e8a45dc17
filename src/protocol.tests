import ./helpers { dots, most_chars }

test "a command may be in any case or width, with spaces around it" {
  line = each("PROJECT 12", "project #12", "  Project\t12 ", "ｐｒｏｊｅｃｔ　１２　")
  expect parse(line) == :query(:project(12))
}

test "a project's text is kept as it was typed" {
  project = Project { number: 3, cost: 500, title: "長椅（２）", description: "Wood | steel" }
  expect parse("PROPOSE 3 500 長椅（２） | Wood | steel") == :organize(:propose(project))
}

expect parse("  ") is none
expect parse(each("DANCE", "PROJECTS1")) fails :unknown
expect parse([0xff, 0xfe]) fails :unknown
expect parse(each("PROJECT", "PROJECTS 1", "PROPOSE 1 5", "TOPUP")) fails :usage
expect parse("PROJECT {each("0", "101", "-1", "1 2", "99999999999999999999")}") fails :bad_number
expect parse("BUDGET {each("0", "1.5", "1,000", "1000000000001")}") fails :bad_dollars
expect parse("TOPUP {each("OFF", "off", "Ｏｆｆ")}") == :organize(:set_top_ups(none))
expect parse("TOPUP 50000") == :organize(:set_top_ups(50_000))

expect parse(
  "TOPUP {each("ON", "-1", "#2", "1 2", "1,000", "OFF 1", "9".repeat(20))}"
) fails :bad_minimum

expect parse("PROPOSE 1 5 {each("| text", "a\u{7}", "a | b\rc")}") fails :bad_text
expect parse("PROPOSE 1 5 {"x".repeat(301)}") fails :bad_text
expect parse("{each("ENROLL", "REISSUE")} \u{3000}") fails :usage
expect parse("{each("ENROLL", "REISSUE")} {each("\u{200b}", "\u{feff}　\u{200b}")}") fails :bad_text

// Every place that takes a number, with _ for the number.
const number_places: List<Text> = [
  "PROJECT _", "PROJECT #_", "PROJECT ＃_", "ROUND _", "APPROVE 2 _", "UNAPPROVE _", "WITHDRAW _",
  "BUDGET _", "TOPUP _", "PROPOSE _ 5 Sign", "PROPOSE 5 _ Sign",
]

fn parsed(place: Str, number: Str) -> Command? {
  parse(place.replace("_", number)) catch _ { none }
}

test "of all Unicode's numerals and variant forms, only plain and full-width digits make a number" {
  chars = List
    .filled_by(0x20000, code => code)
    .filter_map(code => Char.of(u32(code)))
    .filter(c => not c.is_space() and (unicode.is_digit(c) or unicode.nfkc("{c}") != "{c}"))
  digits = "0123456789０１２３４５６７８９".char_list()
  for place in number_places {
    for c in chars {
      if digits.find(c) is some(at) {
        expect parsed(place, "1{c}") == parse(place.replace("_", "1{at % 10}"))
      } else {
        expect parsed(place, "1{c}") is none
        expect parsed(place, "{c}1") == if c == '＃' { parsed(place, "#1") } else { none }
      }
    }
  }
}

test "a name needs more than spaces, dots and invisible characters" {
  verb = each("ENROLL", "REISSUE")
  for c in most_chars() {
    line = "{verb} \u{200b}{c} {c}"
    is_filler = c.is_space() or dots.contains("{c}") or unicode.is_default_ignorable(c)
    if is_filler or c.is_unsafe_to_print() {
      expect parse(line) fails :bad_text
    } else {
      expect parse(line) succeeds
    }
  }
}

test "a title needs more than spaces and invisible characters" {
  ending = each("", " | A description")
  for c in most_chars() {
    line = "PROPOSE 3 50 \u{200b}{c} {c}{ending}"
    is_filler = c.is_space() or unicode.is_default_ignorable(c)
    if is_filler or c == '|' or c.is_unsafe_to_print() {
      expect parse(line) fails :bad_text
    } else {
      expect parse(line) succeeds
    }
  }
}

test "a character changes a code unless it's invisible, or some form of a space or a dash" {
  (front, back) = ("0123-4567-89ab-cdef", "fedc-ba98-7654-3210")
  plain = parse("LOGIN {front}{back}")
  for c in most_chars() {
    is_ignored = unicode.is_default_ignorable(c) or unicode.nfkc("{c}") is " " | "-"
    pasted = "{c}{front}{c}{back}{c}"
    expect (parse("LOGIN {pasted}") == plain) == is_ignored
    if is_ignored { expect codes.holds_code("LOGN {pasted}") }
  }
}

// An invisible character doesn't keep the blanks around a code from being trimmed.
expect parse("LOGIN \u{200e}\tab12\t\u{200b}") == parse("LOGIN ab12")

test "no arguments make the parser panic" (verb: Verb, rest: Text) {
  _ = parse("{verb.name} {rest}") catch _ { none }
}
