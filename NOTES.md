# Notes

## Open questions
- Should a plain weight count if a shortened range or a second plain weight is beside it, as in 2〜30枚(200g) or 1kg(1000g)? For now an editor is asked.

## Rules that always hold
1. The same question is never open with two editors at once, whatever kana the cooks used.
2. A recipe is released only when every line is resolved or explicitly marked unmeasurable.
3. Correcting an answer reissues exactly the recipes that used it, whatever their ingredient, and wherever it came in a chain of meanings.
4. An answer reaches every recipe that waits for it, and its question isn't asked again.
5. A question that's left unanswered is taken back, and a late answer can't overwrite anyone's.
6. A crash loses no recipe and no confirmed answer, and never gives one revision two meanings.
7. Unless told to trust it, the worker issues nothing from a desk that's behind its notices.
8. A line that's read through meanings comes out as it would had the cook written the meant amount.
9. No circle of meanings releases a recipe or stops the worker.
10. After `teach`, lines come out as they would had the editor been asked and given that reply.
11. Teaching reissues only the recipes with a line that comes to that measure of that ingredient.
12. No shortened range or sum, as given below, is weighed without an editor's answer or a dictionary entry.
13. The worker issues nothing if it starts on a batch that has been cut short since this release first saw it, even with `--trust-desk`.
14. The worker doesn't start, or touch outbox/, while that has a batch numbered above all those in state/sending/ and state/issued/.
15. No editor's command makes a desk that's behind pass for a current one.
16. A crash or a power cut alone never causes a refusal under rules 7 and 13 to 15.

## Other rules
- Names match whatever their width, case, spaces, kana or group marks (★, 【A】). Any single letter in brackets before a name is a group mark, so (L)卵 weighs as 卵. Any other note in brackets makes another name, since dried and fresh don't weigh the same.
- Measures match whatever their kana, in recipes, the dictionary and answers, and so do the words for sizes, "each" and "about". A question is asked in the kana of the first line that waits for it, or of the meaning that led that line there. If a saved desk has it open twice, only the lower number stays.
- The と and の inside a number, as in 1と1/2, count only in hiragana. So 2トレー is two trays, while 2とれー is asked about as a whole phrase.
- A dictionary may list two spellings of an ingredient's measure with the same weight, and is refused if the weights differ.
- A range counts as its middle, unless it looks shortened, as 2〜300g and 3分の1〜2カップ do. That's when its lower end is at least 1 and its upper end is more than ten times that, or it runs from a 分の fraction to a whole number above 1. The amount is then asked about as a whole phrase, on whichever side of a bracket the range is.
- A weight in brackets, as in 2パック(400g), is the whole line's. If there's a second bracket, or the note multiplies the weight, adds to it or says "each", as in 100g(×2) or 2枚各(100g), an editor is asked.
- A weight with a note is asked about as a whole phrase if the amount has a + that isn't between two of the digits 0 to 9. So is a weight in brackets that comes after a 、 or another weight, even in 100g×2(200g).
- An amount that isn't plainly one number and a unit is asked about as a whole phrase. So are a bare number and a count above a million. 大1 isn't taken for 大さじ1 until an editor says so.
- A number in an unusual form is asked about as a whole phrase too: 1.1/2, 0,500, 半 after anything but a whole number, and any amount with a mark such as ① or ³.
- So is a number that gives a size and not a count, as in 5cm角, 直径18cm, 6枚切り or 4号缶. A plain length, such as 10cm, is a count. Apart from the listed sizes, any word beside a number is a unit.
- Only an editor, or the dictionary for amounts such as 適量, marks a line unmeasurable. The program never does so by itself, even for a blank amount.
- A count is kept to six decimal places, so a third is 0.333333. A range has to rise, and neither end may be above a million.
- 小さじ is 5 ml, 大さじ 15, 合 180 and カップ 200. A volume that the dictionary doesn't list for an ingredient is scaled from the first one that it does. If there's none, editors are asked about 大さじ1, which then covers them all.
- Weights are rounded to 0.01 g, with a half going up, and one of a measure weighs from 0.01 g to a tonne.
- The dictionary comes before an editor's answer, and an ingredient's own measure before the `unmeasurable` list. A new dictionary reissues the recipes that it changes. One that gives a spelling two meanings is refused.
- An answer about a measure belongs to whichever ingredient the name it was given under now means, by the dictionary's names and spellings. That includes an ingredient that editors added. A question that's open when its ingredient is renamed can be answered until the worker starts, which takes it back, and asks it under the new name if no answer covers it.
- If several answers cover one question, the one with the lowest number counts, and recipes that used another are reissued with it. A replaced answer can be corrected, which reissues nothing. It counts again if the dictionary splits its ingredient off.
- `--means AMOUNT` says that one of a measure is AMOUNT of that ingredient. AMOUNT is read like a cook's. At each meaning the two counts are multiplied and kept to six places, with a half going up, and the weight is rounded once, at the end. The notice keeps the cook's words, and cites every answer that was followed.
- If the meant measure is unknown, the recipe waits for that question, which may be answered with a meaning too.
- A meaning is refused for a name, for 大さじ1, if its count is zero, or if it leads its measure back to itself through the ingredient's own answers. That goes for a correction too, even one that repeats a meaning or is to a replaced answer. It isn't a circle if the way back passes a measure that the dictionary now lists, since no line would go round.
- A line is stuck if its ingredient's own answers lead it round a circle, or to a count above a million at any step. It stays parked and raises no question. `waiting` gives the cook's measure and the numbers of the meanings followed, lowest first. The recipe's other lines are still asked about, but it doesn't count among the recipes that those answers would release.
- `--for-all` shares a meaning with every other ingredient, including later ones, even if the answer is replaced for its own. A measure has one shared meaning at most, whatever its kana, and a second is refused with the first one's number.
- The dictionary comes first, then an ingredient's own answer, and then the shared meaning. An own answer that's given later reissues the recipes that used the shared meaning in its place.
- A shared meaning is used only where it leads to a weight or to unmeasurable. Otherwise the line waits for the first measure on its way that its ingredient has no answer of its own for.
- `teach` gives a known ingredient its own answer about a measure, under the number that the next question would have had. The measure is read like a cook's amount, and is listed in the editor's kana. The reply is refused where `answer` would refuse it.
- `teach` refuses a count other than 1, a volume other than 大さじ1, a weight, and a measure that the dictionary weighs or calls unmeasurable for that ingredient. It also refuses one that has its own answer, in any kana or under an earlier name, and names the answer that counts. So the same `teach` is refused the second time.
- If the taught question is open, even under the ingredient's earlier name, it's taken back at once, and a late answer to it is refused.
- A question's example ends with the line's count of the asked measure, as in `= 200 × 「1g前後」`, unless that's 1 or the question is about 大さじ1. One that's already open keeps its wording.
- Questions count together: two that hold up ten recipes go before one that holds up four. A question that holds up few recipes can wait for as long as better ones keep arriving.
- Recipes that lack the same answers form a group, and the group with the most recipes for each answer is asked about first. Ties go to the group that needs fewer answers, then the commoner question, then the older. This is greedy, so it may miss the best set of questions, and it can't foresee a measure behind an unknown name.
- Recipes that lack only one of two answers don't count toward the pair. If three lack only A, three only B, four both, and four only C, then C is asked first.
- An editor's name matches whatever its case or width, so Aki and ａｋｉ are aki, and are listed so. アキ and あき are two people. Where a saved desk has both aki and ａｋｉ, they're one editor, who keeps the questions of both, even above --per-editor.
- A question goes to the least busy editor, and stays there even if a better one arrives. It's taken back at once if no recipe waits for it any more. It has a new number each time it's asked.
- An editor who skipped a question or let it lapse doesn't get it again until everyone on duty has passed on it and another timeout has gone by. Going off duty frees questions at once.
- Deadlines follow the system's date, and outlast a restart. An overdue question can be answered until the worker takes it back.
- Any editor may teach a measure or correct an answer, on duty or not. Names are taken on trust, so the folder's permissions are the only access control.
- If a correction leaves a released recipe unresolved, a notice withdraws it. It's parked, and released again once it's resolved.
- A correction replaces the whole reply, `--for-all` included. One that changes nothing reissues nothing, and that includes an AMOUNT with the same count and measure, shared as before, which stays listed as it was first typed. Any other reissues each released recipe that used the answer, even if its weights come out the same.
- An ingredient that editors added keeps one spelling. A correction can change its width, case or kana only while no other answer or question names it.
- A recipe that's sent again under its id replaces the earlier one, and is reissued only if it changed. If it now has an unknown line, it's withdrawn and parked.
- Fields of a recipe that the program has no use for are ignored.
- The inbox ignores folders, symbolic links, and names that begin with a dot or end in ~. Its files are taken oldest first. A hard link is copied, so its sender may rewrite the original once the file is logged as accepted.
- A file that the worker may not read is moved to rejected/, with .1, .2 and so on after its name.
- The worker exits with 1 if the disk fails, and its next run carries on from there. It also exits with 1 if it finds the desk or an issued notice damaged.
- A batch in state/accepted/ or state/issued/ is cut short if it has fewer bytes than it once had. One that's missing is refused in the same way, even if it's the last.
- The desk is behind if any recipe's latest notice cites an answer that it lacks, or has only in a lower version. A missing desk.json has no answers. `answer`, `correct` and `teach` are then refused, and the editors' other commands aren't.
- For those three commands, every answer counts as cited from when the worker reads a change to the answers until it has saved the notices for it. If it's stopped in between, that lasts until its next start.
- `--trust-desk` can't reissue a notice whose recipe was lost from state/accepted/. The editors may carry on all the same, but the worker needs the option for as long as that notice is ahead of the desk.
