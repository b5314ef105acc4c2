test "moves, in either case and with any spacing" {
  expect parse(each("b 7", " B\t+7 ")) == :play(Request { slot: :b, offset: 7 })
  expect parse("Slip c 1 -3") == :play(Request { slot: :c, level: 0, offset: -3 })
  expect parse("try a 0") == :preview(Request { slot: :a, offset: 0 })
  expect parse("try slip a 2 0") == :preview(Request { slot: :a, level: 1, offset: 0 })
}

test "each mistake is told apart" {
  expect parse(each("", "a", "a 1 2", "go north", "quit now", "try", "try look")) fails :unknown
  expect parse(each("slip", "slip a 1", "slip a 1 2 3")) fails :bad_slip
  expect parse(each("d 1", "slip d 1 1")) fails :bad_book
  expect parse(each("slip a 0 1", "slip a x 1", "slip a -9223372036854775808 1")) fails :bad_level
  expect parse(each("a 1.5", "a x", "a 99999999999999999999")) fails :bad_offset
  expect parse(each("a 1000", "a -1000")) fails :far_offset
}

test "a file's name is the rest of the line, trimmed, with its case kept" {
  expect parse(each("save My  Düel.txt", " SAVE\t My  Düel.txt \t")) == :save("My  Düel.txt")
  expect parse("save save") == :save("save")
  expect parse(each("save", " Save \t")) fails :no_file_name
  expect parse(each("saved", "save.txt", "try save x")) fails :unknown
}

test "a slip can't name the top of the pile" {
  start = Game.dealt(1)
  expect Request { slot: :a, offset: 0 }.in_game(start).level == 1
  expect Request { slot: :a, level: 0, offset: 0 }.in_game(start).level == 0
  expect Request { slot: :a, level: 1, offset: 0 }.in_game(start) fails :bad_level
}

test "any line is a command or a mistake" (line: Text) {
  _ = parse(line) catch _ { return }
}
