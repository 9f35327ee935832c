{
  "unmeasurable": ["適量", "適宜", "少々", "お好みで"],
  "ingredients": [
    {"name": "醤油", "spellings": ["しょうゆ", "しょう油", "お醤油"], "grams": {"大さじ1": 18}},
    {"name": "みりん", "spellings": ["味醂"], "grams": {"大さじ1": 18}},
    {"name": "砂糖", "spellings": ["さとう", "上白糖"], "grams": {"大さじ1": 9, "1カップ": 130}},
    {"name": "塩", "spellings": ["しお"], "grams": {"小さじ1": 6, "少々": 0.5}},
    {"name": "卵", "spellings": ["たまご", "玉子"], "grams": {"1個": 50}},
    {"name": "玉ねぎ", "spellings": ["たまねぎ", "玉葱"], "grams": {"1個": 200}},
    {"name": "豚肉", "spellings": ["ぶた肉"]},
    {"name": "しめじ", "spellings": ["ぶなしめじ"]},
    {"name": "味噌", "spellings": ["みそ"]}
  ]
}
