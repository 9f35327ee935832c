// Reduces the ways that people write one name to a single key.
import unicode

// Cooks put these beside a name to group lines, as in "★醤油" and "★みりん".
const group_marks = "★☆●○◯〇◎◆◇■□▲△▼▽♪♡♥※*・"
const group_brackets = [("(", ")"), ("[", "]"), ("【", "】"), ("<", ">"), ("〈", "〉")]

// Ignores width, case, spaces, group marks and the choice of kana. A note in brackets stays,
// because "しいたけ(乾燥)" doesn't weigh what "しいたけ" does.
pub fn key(name: Str) -> Text {
  folded = hiragana(without_spaces(unicode.lower(unicode.nfkc(name))))
  bare = without_marks(without_group_letter(without_marks(folded)))
  if bare.is_empty() { folded } else { bare }
}

// Ignores the width and case of an editor's name.
pub fn editor_key(name: Str) -> Text { unicode.name_key(unicode.nfkc(name)) }

pub fn hiragana(text: Str) -> Text {
  claim never panics
  claim terminates

  var folded = ""
  for c in text.chars {
    folded.push_char(if c is 'ァ'..='ヶ' { to_hiragana(c) } else { c })
  }

  folded
}

fn to_hiragana(katakana: Char) -> Char {
  Char.of(u32(Int(katakana) - Int('ァ') + Int('ぁ'))) else panic("the two kana run in parallel")
}

pub fn without_spaces(text: Str) -> Text {
  var visible = ""
  for c in text.chars {
    if not c.is_space() and not unicode.is_default_ignorable(c) { visible.push_char(c) }
  }

  visible
}

fn without_marks(name: Str) -> Str { unicode.trim_where(name, c => group_marks.chars.has(c)) }

fn without_group_letter(name: Str) -> Str {
  for (open, close) in group_brackets {
    inside = name.strip_prefix(open) else continue
    (label, some(rest)) = inside.cut_text(close) else continue
    if label.size == 1 and label[0].is_letter() { return rest }
  }

  name
}
