import ./samples { Recipe }

test "Langton's ant can be written either way" {
  langton = Rule.parse("RL")
  expect langton.action(0, 0) == Action { paint: 1, turn: :right, state: 0 }
  expect langton.action(0, 1) == Action { paint: 0, turn: :left, state: 0 }
  expect Rule.parse(each("rl", `{{{1,2,0},{0,8,0}}}`, ` {{{1, 2, 0}, {0, 8, 0}}} `)) == langton
  expect langton.name() == "RL"
}

test "a table has a row for each state" {
  text = `{{{1,8,1},{1,1,1}},{{1,2,1},{0,4,0}}}`
  rule = Rule.parse(text)
  expect rule.action(0, 1) == Action { paint: 1, turn: :straight, state: 1 }
  expect rule.action(1, 1) == Action { paint: 0, turn: :back, state: 0 }
  expect rule.name() == text
}

test "a rule's name reads back as that rule" (recipe: Recipe) {
  expect Rule.parse(recipe.rule().name()) == recipe.rule()
}

test "a bad rule is refused with its reason" {
  expect Rule.parse(each("", "RX", "R L", "é")) fails :bad_letter
  expect Rule.parse(
    each(`{}`, `{{{0,2}}}`, `{{{0,2,0}}`, `{{{0,2,0}}}x`, `{{{-1,2,0}}}`)
  ) fails :bad_table
  expect Rule.parse(`{{{99999999999999999999,2,0}}}`) fails :bad_table
  expect Rule.parse(`{{{0,3,0}}}`) fails :bad_turn
  expect Rule.parse(`{{{0,2,0},{0,2,0}},{{0,2,0}}}`) fails :uneven
  expect Rule.parse(`{{{1,2,0}}}`) fails :unknown_color
  expect Rule.parse(`{{{0,2,1}}}`) fails :unknown_state
}

test "255 colors or states are the most" {
  expect Rule.parse("R".repeat(255)).colors == 255
  expect Rule.parse("R".repeat(256)) fails :too_large
  expect Rule.parse(braced(List.filled(255, `{{0,2,254}}`))).states == 255
  expect Rule.parse(braced(List.filled(256, `{{0,2,0}}`))) fails :too_large
}

test "a damaged table never makes the parser panic" (position: u8, byte: u8) {
  var text = copy `{{{1,8,1},{1,1,1}},{{1,2,1},{0,4,0}}}`.bytes
  text[position % text.size] = byte
  _ = Rule.parse(text.utf8_lossy()) catch _ { return }
}
