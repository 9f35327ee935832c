const demo: [u8] = embed "../demo/dictionary.json"

test "spellings and measures are looked up in their standard form" {
  dictionary = Dictionary.parse(demo)
  expect dictionary.standard_name(spelling.key("ショウユ")) == "醤油"
  expect dictionary.standard_name(spelling.key("ケール")) is none
  expect dictionary.grams("砂糖", amounts.parse("カップ2").measure) == 130
  expect dictionary.density("砂糖") == Density { grams: 9, milliliters: 15 }
  expect dictionary.density("卵") is none
  expect dictionary.is_unmeasurable("適量") and not dictionary.is_unmeasurable("")
}

fn complaint(entries: Str) -> Text {
  _ = Dictionary.parse("\{\"ingredients\":[{entries}]}") catch e { return e.reason }
  "none"
}

test "two spellings of a measure may be listed exactly when their weights agree" (
  first: Grams,
  other: Grams,
) {
  (one, another) =
    each(("1ビン", "1びん"), ("ひとつまみ", "ヒトツマミ"), ("1パック", "1ぱっく"), ("1個", "1コ"))
  second = each(first, other)
  listed = "\"{one}\":{first},\"{another}\":{second}"
  expect (complaint(`{"name":"塩","grams":{` + listed + "}}") == "none") == (first == second)
}

test "a dictionary that could give a wrong weight is refused" {
  expect complaint(`{"name":"酒","spellings":["さけ"]},{"name":"鮭","spellings":["サケ"]}`)
    == "サケ means both 酒 and 鮭"
  expect complaint(`{"name":"酒"},{"name":"酒"}`) == "酒 is listed twice"
  expect complaint(`{"name":" "}`) == "a name or a spelling is blank"
  expect complaint(`{"name":"卵","grams":{"2個":100}}`) == "list 1個, and not 2個"
  expect complaint(`{"name":"卵","grams":{"1個":50,"1コ":60}}`)
    == "卵 lists 1個 twice, with different weights"
  expect complaint(`{"name":"卵","grams":{"1個":0}}`).contains("grams")
  expect complaint(`{"name":"卵","gram":{"1個":50}}`).contains("gram")
}
