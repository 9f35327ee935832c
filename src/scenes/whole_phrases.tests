// Amounts that are too doubtful to weigh, and go to an editor as they were written.
import server/scenarios { write_file }
import ./site { command, delivered, start_worker, stop, with_site }
import ./state_files { saved_notice, write_accepted }

test "a shortened range waits for an editor, who can teach it" with scenarios {
  with_site(() => {
    write_accepted([
      ("豚肉", "2〜300g"),
      ("豚肉", "1枚(2〜300g)"),
      ("砂糖", "4〜50g"),
      ("みりん", "3～400cc"),
      ("砂糖", "3分の1〜2カップ"),
      ("豚肉", "200〜300g"),
      ("砂糖", "10〜100g"),
      ("砂糖", "0〜10g"),
      ("卵", "2分の1〜1個"),
      ("豚肉", "12-130g"),
    ])
    expect command("waiting").lines() == [
      "1: 豚肉 「2~300g」",
      "2: 豚肉 「1枚(2~300g)」",
      "3: 砂糖 「4~50g」",
      "4: みりん 「3~400cc」",
      "5: 砂糖 「3分の1~2カップ」",
      "10: 豚肉 「12-130g」",
    ]
    expect command("teach aki 豚肉 2〜300g --means 200〜300g")
      == "1. 豚肉 「2~300g」 = 「200〜300g」 (aki, version 1)\n"
    _ = command("teach aki 豚肉 1枚(2〜300g) --means 2〜300g")
    stop(start_worker())
    expect delivered() == ["11 250", "21 250", "61 250", "71 55", "81 5", "91 37.5"]
  })
}

test "a weight with an extra waits for an editor, who can teach it" with scenarios {
  with_site(() => {
    write_accepted([
      ("豚肉", "200g+飾り用(20g)"),
      ("砂糖", "大さじ2＋仕上げ用（5g）"),
      ("豚肉", "200g(飾り用に+20g)"),
      ("豚肉", "200g、飾り用(20g)"),
      ("豚肉", "200gと飾り用(20g)"),
      ("豚肉", "200g(100g×2)"),
      ("砂糖", "大さじ1+1/2(14g)"),
      ("豚肉", "2パック(400g)"),
      ("豚肉", "200g(バラ、ロース)"),
      ("砂糖", "大さじ2、仕上げ用(5g)"),
    ])
    expect command("waiting").lines() == [
      "1: 豚肉 「200g+飾り用(20g)」",
      "2: 砂糖 「大さじ2+仕上げ用(5g)」",
      "3: 豚肉 「200g(飾り用に+20g)」",
      "4: 豚肉 「200g、飾り用(20g)」",
      "5: 豚肉 「200gと飾り用(20g)」",
      "10: 砂糖 「大さじ2、仕上げ用(5g)」",
    ]
    expect command("teach aki 豚肉 200g+飾り用(20g) --grams 220")
      == "1. 豚肉 「200g+飾り用(20g)」 = 220 g (aki, version 1)\n"
    _ = command("teach aki 豚肉 200g、飾り用(20g) --means 200g+飾り用(20g)")
    stop(start_worker())
    expect delivered() == ["11 220", "41 220", "61 200", "71 14", "81 400", "91 200"]
  })
}

test "a shortened range or a sum that an earlier release weighed is withdrawn at the next start"
    with scenarios {
  with_site(() => {
    (amount, grams) = each(("2~300g", 151), ("200g+飾り用(20g)", 20))
    write_accepted([("豚肉", amount)])
    for folder in ["state/issued", "outbox"] {
      write_file("site/{folder}/00000001.jsonl", saved_notice(1, "豚肉", amount, grams))
    }

    stop(start_worker())
    expect delivered() == ["11 {grams}", "12 withdrawn"]
    expect command("waiting") == "1: 豚肉 「{amount}」\n"
  })
}

test "a weight with a doubtful note is asked about whole, and one for each piece by its unit"
    with scenarios {
  with_site(() => {
    amounts = [
      "1kg(1000g)", "2〜30枚(200g)", "100g(×2)", "200g(+α)", "200g(各)", "①100g", "5cm角",
      "200g(飾り用20g)", "2〜3枚(200g)",
    ]
    write_accepted(amounts.map(amount => ("豚肉", amount)))
    expect command("waiting").lines() == [
      "1: 豚肉 「1kg(1000g)」",
      "2: 豚肉 「2~30枚(200g)」",
      "3: 豚肉 「100g(×2)」",
      "4: 豚肉 「200g(+α)」",
      "5: 豚肉 「1g(各)」",
      "6: 豚肉 「①100g」",
      "7: 豚肉 「5cm角」",
    ]
  })
}
