test "blank lines, comments and what Notepad adds are skipped" {
  expect read_lines("\u{feff}# cables\r\n\r\n\tmics: Mic #2 \r\n")
    == [Line { number: 3, text: "mics: Mic #2" }]
}

test "a control character is refused, even in a comment" {
  hidden = each("\r", "\u{1b}", "\u{2028}", "\u{202e}")
  expect read_lines("\n# old{hidden}Stream must not hear: Talkback") fails Mistake { line: 2, .. }
}

test "case, spacing and how an accent was typed don't change a name" {
  expect key(" LEAD \u{a0} vocal") == key("Lead vocal")
  expect key("Fọlákẹ́") == key("FO\u{323}LA\u{301}KE\u{301}\u{323}")
  expect key("Ch 11") != key("Ch 1 1")
}

test "a list has no empty items" {
  line = Line { number: 4, text: "" }
  expect line.items(" Hall ,Side  room") == ["Hall", "Side room"]
  expect line.items(each("", "Hall,", "Hall,,Stream")) fails Mistake { line: 4, .. }
}

test "levels are read as a mixer shows them" {
  expect read_level(each("+2.5", "2.50", "2.5 dB", "+2.5DB")) == :at(2.5)
  expect read_level(each("off", "OFF", "-inf", "-inf dB")) == :off
  expect read_level("0") == :at(0)
  expect read_level(each("", "dB", "inf", "loud", "1.234", "99999999999999999999")) is none
}
