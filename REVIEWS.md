# Reviews

## 2027-01-08, at 2d4905d
Tried on the built program: about 75 odd amounts; odd file names, JSON and editors' names; `teach` with odd measures and replies, and 40 at once; renames; files in state/ cut short, lost and restored; linked folders, and the outbox as the inbox; two workers; 200,000 recipes, 40,000 answers, 5,000 files and a recipe of 50,000 lines. Nothing panicked, and nothing was slow.

The inputs below use demo/dictionary.json unless they say otherwise. "Send 1: 卵 2個" means putting `{"id":"1","ingredients":[{"name":"卵","amount":"2個"}]}` in inbox/, in a file of its own, while the worker runs.

### Bugs, worst first
**1. A range with a shortened lower end, such as 2〜300g, is released with a wrong weight.**
- Input: the lines in the table.
- Right: the middle of what the cook meant, or a question to an editor. 2〜300g is the everyday way to write 200〜300g, and no cook means "from 2 g to 300 g". NOTES.md says that a range counts as its middle, and that a number in an unusual form is asked about.
- Seen: each is released at once, and nobody is asked. `--means 2〜300g` weighs 151 g too. 200〜300g rightly gives 250 g.

| Line | Means | Right | Released as |
|-|-|-|-|
| 豚肉 2〜300g | 200〜300g | 250 g | 151 g |
| 豚肉 1枚(2〜300g) | 200〜300g | 250 g | 151 g |
| 砂糖 4〜50g | 40〜50g | 45 g | 27 g |
| みりん 3～400cc | 300〜400cc | 420 g | 241.8 g |
| 砂糖 3分の1〜2カップ | 1/3〜2/3カップ | 65 g | 151.67 g |

**2. A file in state/accepted/ that's cut short loses recipes and reissues an old version, with no warning.**
- Input: send 1: 卵 1個. Then send one file with 2: 謎 1個, 3: 卵 1個 and 1: 卵 2個, which makes recipe 1's revision 2 weigh 100 g. Stop the worker, cut state/accepted/00000002.jsonl to 20 bytes, as an interrupted restore might, and start it.
- Right: exit with 1 and name the file, as for an issued notice that's cut the same way. This is the only record of the recipes, and a resent recipe replaces the earlier one.
- Seen: it logs `ready`, and issues the replaced 卵 1個, 50 g, as revision 3. Parked recipe 2 is gone from `waiting`. The log says nothing of any damage.

**3. After state/ is restored from a backup, an unread batch in outbox/ is overwritten, and a revision gets two meanings.**
- Input: send 1: 卵 1個, stop the worker, and copy state/, as README.md advises. Start it, and send one file with 1: 卵 2個 and 2: 卵 1個. Stop it, leave outbox/ unread, and put the whole copy of state/ back. Start it, and send 1: 卵 3個.
- Right: keep outbox/00000002.jsonl, and stop or warn, since it shows that state/ is behind. README.md says that a batch only comes again unchanged, and it warns of reused numbers only under `--trust-desk`, where "revisions still only go up".
- Seen: that file is replaced with no warning, and recipe 2's only notice is lost. Recipe 1's revision 2 was 100 g and is now 150 g, so a reader who had taken the first has no reason to take the second.

**4. The amount ほどほど ("in moderation") is taken for no amount at all.**
- Input: add ほどほど to the dictionary's `unmeasurable` list, and send 1: 豚肉 with the amount `""`.
- Right: the recipe is parked. Nobody marked a blank amount unmeasurable, and NOTES.md says that the program never does so by itself.
- Seen: it's released with the pork unmeasurable. It goes the other way too. With the demo's list, 砂糖 ほどほど is asked as "How many grams is 砂糖 when no amount is given?", and the reply `--means 適量 --for-all` then releases the blank 豚肉. `teach aki 塩 ほどほど --grams 2` prints `塩 「」 = 2 g`.

**5. After a rename, a correction that changes nothing reissues recipes.**
- Input: the dictionary has only たまねぎ, with 1個 as 200 g. Send 1: 新玉 1個, and `answer aki 1 --is たまねぎ`. Rename it 玉ねぎ, with たまねぎ among its spellings, and restart, which rightly gives revision 2. Then run `correct ben 1 --is たまねぎ`.
- Right: no notice. It's the same reply and the same ingredient, and NOTES.md says that a correction which changes nothing reissues nothing. Before the rename, it doesn't.
- Seen: the answer becomes ben's version 2, and revision 3 goes out with the same line. No weight is wrong.

### For the owner to decide
These look deliberate, or README.md or NOTES.md names them. Each was seen, and can put out wrong data with no warning.
- **Sizes and notes in unlisted words.** 100g(2倍), 100g(それぞれ) and 100g(1個に付き) all weigh 100 g, though the last two say "each". 18cm型 is eighteen of 1cm型. The egg size in 卵 2L is two liters, or 2,000 g, if eggs have a spoon weight of 15 g. (L)卵 weighs as any egg.
- **A weight in brackets is the whole line's.** しめじ 1/2袋(200g) weighs 200 g, even where the cook meant half of a 200 g bag. No answer or `teach` can change a line that's read as grams.
- **Case is ignored in measures.** 1T and 1t, a tablespoon and a teaspoon to some cooks, are one question, so みりん 1t weighed 18 g once 1T meant 大さじ1.
- **Kana is ignored in names.** If さけ is a spelling of 酒, then サケ 200g, which is salmon, is released as 酒, and no editor can put it right.
- **A shared meaning reaches ingredients that it's wrong for.** じゃがいも 大2 is still released as 19.5 g until someone notices and uses `teach`.
- **Editors can hide an older desk.** With one put back and the worker refusing it, an `answer` and a `correct` made it pass. Answer 1, version 2 had meant 90 g, and was then cited for 6 g.
- **A changed dictionary needs a restart.** Until then `waiting` reads the new one and the worker the old, so a parked recipe can be missing from both `waiting` and the outbox.

## 2027-01-08, second review, at cb9d5db
This looked where the review above didn't, and uses its conventions. The code hasn't changed since, so its five bugs stand.

Tried on the built program:
- About 120 amounts, among them sums, notes in brackets, kanji numbers and odd dashes.
- A restart after the largest weights, a 30 MB title and control characters in ids. Files in Shift_JIS and UTF-16, and 50 MB of random bytes, which are all reported in rejected/.
- The order of files, issued batches cut at the end of a line, and the gaps that README.md names for an older desk.
- Twelve senders, three editors and a reader emptying the outbox, all at once, through 45 stops by four signals. All 1,776 recipes ended right, and no revision had two meanings.
- 200,000 recipes with 1,000 open questions, with 3,000 more files, and with 15 corrections that each reissued 100,000. Nothing panicked, and no step took over 21 seconds. Those corrections left 1.5 GB in state/issued/, and the next start took 11 seconds.

### Bugs, worst first
**1. A line that adds two amounts is released with the weight of only one, often the small extra.**
- Input: the lines in the table.
- Right: a question to an editor, or the sum. NOTES.md says that an editor is asked if the note adds to the weight. 200g+20g, 200g(+20g) and 200g(生地用)+飾り用(20g) are all asked about.
- Seen: each is released at once, and nobody is asked. `teach` refuses 200g+飾り用(20g) as a weight, so no editor can put it right. Unlike 100g(2倍) above, the first three have a plain + in them.

| Line | Means | Right | Released as |
|-|-|-|-|
| 豚肉 200g+飾り用(20g) | 200 g, plus 20 g for garnish | 220 g | 20 g |
| 砂糖 大さじ2+仕上げ用(5g) | 2 tablespoons, plus 5 g to finish | 23 g | 5 g |
| 豚肉 200g(飾り用に+20g) | 200 g, plus 20 g for garnish | 220 g | 200 g |
| 豚肉 200g、飾り用(20g) | 200 g, and 20 g for garnish | 220 g | 20 g |

**2. A file in state/issued/ that's cut at the end of a line, or emptied, gives a revision two meanings, so a correction can miss the reader.**
- Input: run `teach aki しめじ 1袋 --grams 100`, and send one file with 1: しめじ 1袋 and 2: しめじ 1袋. Run `correct aki 1 --grams 900`, which gives both revision 2. Stop the worker, and cut state/issued/00000002.jsonl to its first line, as an interrupted restore might. Run `correct aki 1 --grams 90`, and start it.
- Right: exit with 1 and name the file, as it does for a cut in the middle of a line, or else issue recipe 2 as revision 3. NOTES.md says that the worker exits at a damaged notice, and README.md that a notice replaces only lower revisions.
- Seen: it logs `ready`, and issues recipe 2 with 90 g as revision 2 again, though outbox/00000002.jsonl is still there with 900 g under that revision. A reader who goes by revisions keeps 900 g. Emptied files pass too: with the batches of a recipe's revisions 2 and 3 emptied, its revisions went 1, 2, 3, 2, 3, and the repeats had other weights.
- This is a relative of bugs 2 and 3 above, but here state/accepted/ and the desk are whole, and no batch's number is reused.

### For the owner to decide
Each was seen, and gives no warning.
- **An older desk can undo a correction that withdrew a recipe.** Send 1: 新玉 1個, answer `--is 卵` by mistake, and copy desk.json. Correct it to `--new 新玉ねぎ`, which withdraws the recipe. With the copy put back, the worker starts without `--trust-desk`, and releases the onion as an egg again. README.md says that a lost correction which no latest notice cites goes unnoticed, and a withdrawal never cites any.
- **An earlier form of a recipe can replace a later one.** If 9.jsonl and then 10.jsonl arrive with the same modification time, as when a transfer keeps only whole seconds, 9.jsonl is taken last and wins. So does an older file that its sender still has open when the newer one arrives.
- **A ditto mark gets one answer for every recipe.** 砂糖 〃 is asked about as a measure, and the example doesn't show the line above. Once it meant 大さじ2, the sugar under 醤油 小さじ1 in another recipe was released as 18 g, not 3 g.
- **A correction that the dictionary overrides looks as if it worked.** Teach 味噌 大さじ1, and then list 1カップ as 230 g in the dictionary. `correct aki 1 --grams 20` succeeds, and `answers` lists 20 g with no note, but the recipe stays at 17.25 g.
- **An added ingredient isn't known by its own name.** After 香菜 is answered `--new パクチー`, a line that says パクチー is parked and asked about. If that answer differs, the two names come out differently.
