import ./helpers { slide, waddle }

test "a letter or two numbers make a slide" {
  expect parse(each("e", " E ", "1 -1", "+1\t-1")) == :play(slide(1, -1))
  expect parse("q") == :play(slide(-1, -1))
}

test "a waddle takes the same directions" {
  expect parse(each("waddle x", "Waddle 0 1")) == :play(waddle(0, 1))
}

test "help and quit" {
  expect parse(each("help", "?")) == :help
  expect parse("quit") == :quit
}

test "a cup's commands" {
  expect parse(each("table", " TABLE ")) == :show_table
  expect parse("Retire") == :retire
}

test "a line with nothing but spaces is blank" { expect parse(each("", " ", " \t ")) == :blank }

test "anything else isn't a command" {
  expect parse(each("k", "1", "2 0", "0 -2", "1 0 0", "d d", "waddle", "quit now")) is none
  expect parse("99999999999999999999 0") is none
  expect parse([0xff]) is none
}

test "no line makes the parser panic" (line: List<u8>) { _ = parse(line) }
