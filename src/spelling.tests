test "width, kana, spaces and group marks don't make a new name" {
  written =
    each("タマネギ", "ﾀﾏﾈｷﾞ", "たま　ねぎ", "★たまねぎ", "【Ａ】たまねぎ※", "♥\u{fe0f}たまねぎ")
  expect key(written) == "たまねぎ"
}

expect key("(L)卵") == "卵"
expect key("ＥＶオイル") == key("evおいる")

test "what may be another ingredient keeps its own key" {
  expect key("しいたけ(乾燥)") != key("しいたけ")
  expect key("(生)しいたけ") != key("しいたけ")
  expect key("ビール") != key("ビル")
  expect key("★") != key("☆")
}

expect editor_key("アキ") != editor_key("あき")

// A saved name gets its key each time that it's read. An older release saved its `name_key`.
fn is_found_again(name: Str) -> Bool {
  [editor_key(name), unicode.name_key(name)].all(saved => editor_key(saved) == editor_key(name))
}

test "an editor is found under their saved name, whatever character is in it" {
  characters = List.filled_by(0x20000, code => Char.of(u32(code))).filter_map(c => c)
  expect characters.filter(c => not is_found_again("{c}") or not is_found_again("A{c}b")).is_empty()
}

test "an editor is found under their saved name" (name: Text) { expect is_found_again(name) }
