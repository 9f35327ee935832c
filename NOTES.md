# Notes
[README.md](README.md) explains the words that are used here.

## Rules that always hold
1. The same question is never open with two editors at once, whatever kana the cooks used.
2. A recipe is released only when every line is resolved or explicitly marked unmeasurable.
3. Correcting an answer reissues exactly the recipes that used it, whatever their ingredient, and wherever it came in a chain of meanings.
4. An answer reaches every recipe that waits for it, and its question isn't asked again.
5. A question that's left unanswered is taken back, and a late answer can't overwrite anyone's.
6. A crash loses no recipe and no confirmed answer, and never gives one revision two meanings.
7. A line that's read through meanings comes out as it would had the cook written the meant amount. No circle of meanings releases a recipe or stops the worker.
8. After `teach`, lines come out as they would had the editor been asked and given that reply. Only the recipes with a line that comes to that measure of that ingredient are reissued.
9. No shortened range or weight with an extra, as given under Amounts, is weighed without an editor's answer or a dictionary entry.
10. Unless told to trust it, the worker issues nothing from a desk that's behind. No editor's command makes such a desk pass for a current one.
11. The worker issues nothing if it starts on a batch that has been cut short since its size was noted, even with `--trust-desk`.
12. The worker doesn't start, or touch outbox/, while that has a batch numbered above all those in state/sending/ and state/issued/.
13. A crash or a power cut alone never causes a refusal under rules 10 to 12.

## Other rules
These are the ones that neither SPEC.md nor README.md gives.

### Names and spellings
- Names match whatever their width, case, spaces, kana or group marks (★, 【A】). Any single letter in brackets before a name is a group mark. Any other note in brackets makes another name, since dried and fresh don't weigh the same.
- Measures match whatever their kana, in recipes, the dictionary and answers, and so do the words for sizes, "each" and "about".
- An ingredient that editors added keeps one spelling. A correction can change its width, case or kana only while no other answer or question names it.
- An editor's name matches whatever its case or width, so Aki and ａｋｉ are aki, and are listed so. アキ and あき are two people.
- If a saved desk has one question open in two kana, only the lower number stays. If it has both aki and ａｋｉ, that editor keeps the questions of both, even above `--per-editor`.

### Amounts
- A count is kept to six decimal places, so a third is 0.333333. A range counts as its middle. A plain length, such as 10cm, is a count.
- A weight with one note in or beside brackets, as in 2パック(400g) or 400g(2パック), is the whole line's. If there's a second bracket, or the note multiplies the weight or says "each", as in 100g(×2) or 2枚各(100g), an editor is asked.
- An amount that isn't plainly one number and a unit is asked about as a whole phrase. So is each of these:
  - A bare number, a count above a million, and a range that doesn't rise or has an end above a million.
  - A number in an unusual form: 1.1/2, 0,500, 半 after anything but a whole number, and any amount with a mark such as ① or ³. The と and の inside a number, as in 1と1/2, count only in hiragana, so 2トレー is two trays, while 2とれー is a whole phrase.
  - A number that gives a size, as in 5cm角, 直径18cm, 6枚切り or 4号缶.
  - A shortened range, such as 2〜300g or 3分の1〜2カップ, on either side of a bracket, so 2〜30枚(200g) too. A range is shortened if its lower end is at least 1 and its upper end is more than ten times that, or if it runs from a 分の fraction to a whole number above 1.
  - A weight with an extra. That's a weight with a note, where the amount has a + that isn't between two of the digits 0 to 9, or a weight in brackets that comes after a 、 or another weight, even in 100g×2(200g) or 1kg(1000g).
- 大1 isn't taken for 大さじ1 until an editor says so.

### Weights and the dictionary
- 小さじ is 5 ml, 大さじ 15, 合 180 and カップ 200. A volume that the dictionary doesn't list for an ingredient is scaled from the first one that it does. If there's none, editors are asked about 大さじ1, which then covers them all.
- Weights are rounded to 0.01 g, with a half going up, and one of a measure weighs from 0.01 g to a tonne.
- An ingredient's own measure comes before the dictionary's `unmeasurable` list. The program never marks a line unmeasurable by itself, even for a blank amount.
- A dictionary is refused if it gives a spelling two meanings, or gives different weights to two spellings of an ingredient's measure.
- A question that's open when its ingredient is renamed can be answered until the worker starts, which takes it back, and asks it under the new name if no answer covers it.

### Answers and corrections
- An answer about a measure belongs to whichever ingredient the name it was given under now means, by the dictionary's names and spellings. That includes an ingredient that editors added.
- Recipes that used a replaced answer are reissued with the one that counts. A replaced answer can be corrected, which reissues nothing, and counts again if the dictionary splits its ingredient off.
- A correction that changes nothing reissues nothing. That includes an AMOUNT with the same count and measure, shared as before, which stays listed as it was first typed. Any other reissues each released recipe that used the answer, even if its weights come out the same.
- If a correction, or a recipe that's sent again, leaves a released recipe unresolved, a notice withdraws it. It's parked, and released again once it's resolved.
- `teach` lists its measure in the editor's kana, and refuses any reply that `answer` would. It finds an earlier answer or an open question in any kana, and under an earlier name. So the same `teach` is refused the second time, and so is a late answer to the question that it took back.

### Meanings
- At each meaning the two counts are multiplied and kept to six places, with a half going up, and the weight is rounded once, at the end. The question about a meant measure may be answered with a meaning too. The notice keeps the cook's words, and cites every answer that was followed.
- A meaning's refusals go for a correction too, even one that repeats a meaning or is to a replaced answer. Only the ingredient's own answers can lead a measure back to itself, and they don't if the way passes a measure that the dictionary now lists.
- A count above a million at any step of an ingredient's own meanings leaves the line stuck. For a stuck line, `waiting` gives the cook's measure, and the meanings' numbers from the lowest. The recipe's other lines are still asked about, but it doesn't count among the recipes that those answers would release.
- A shared meaning applies even if its answer is replaced for its own ingredient. A second one for that measure, in any kana, is refused with the first one's number. Where a shared meaning leads nowhere, the line waits for the first measure on its way that its ingredient has no answer of its own for. An own answer that's given later reissues the recipes that used the shared meaning in its place.

### Questions
- Recipes that lack the same answers form a group, and the group with the most recipes for each answer is asked about first. So two questions that hold up ten recipes go before one that holds up four. Ties go to the group that needs fewer answers, then the commoner question, then the older.
- Recipes that lack only one of two answers don't count toward the pair. If three lack only A, three only B, four both, and four only C, then C is asked first.
- A question goes to the least busy editor, and stays there even if a better one arrives. It's taken back at once if no recipe waits for it any more. It has a new number each time it's asked.
- A question is asked in the kana of the first line that waits for it, or of the meaning that led that line there. Its example has no count if that's 1, or if the question is about 大さじ1. It keeps its wording while it's open.
- An editor who skipped a question or let it lapse doesn't get it again until everyone on duty has passed on it and another timeout has gone by. Going off duty frees questions at once.
- Deadlines follow the system's date, and outlast a restart. An overdue question can be answered until the worker takes it back.

### The folder
- A recipe that's sent again under its id replaces the earlier one, and is reissued only if it changed. Fields that the program has no use for are ignored.
- The inbox ignores folders, symbolic links, and names that begin with a dot or end in ~. Its files are taken oldest first. A hard link is copied, so its sender may rewrite the original once the file is logged as accepted.
- A file that the worker may not read is moved to rejected/, with .1, .2 and so on after its name.
- The worker exits with 1 if the disk fails, and its next run carries on from there. It also exits with 1 if it finds the desk or an issued notice damaged.
- A desk that's behind refuses only `answer`, `correct` and `teach` among the editors' commands. For those, every answer counts as cited from when the worker reads a change to the answers until it has saved the notices for it. If it's stopped in between, that lasts until its next start.
- `--trust-desk` can't reissue a notice whose recipe was lost from state/accepted/. The editors may carry on all the same, but the worker needs the option for as long as the desk doesn't back that notice.
