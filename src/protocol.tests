test "a command may be in any case or width, with spaces around it" {
  expect parse(each("PROJECTS", "projects", "  Projects\t", "ｐｒｏｊｅｃｔｓ　")) == :projects
}

expect parse("  ") is none
expect parse("DANCE") fails :unknown
expect parse([0xff, 0xfe]) fails :unknown
