# Unknown Ingredient Questions
A worker turns Japanese recipes into standard ingredients with weights. It parks those with unknown names or measures, and asks the editors on duty the questions that would release the most of them.

## Try it
Build it with `stet build`, and then:

```sh
ingredients=tmp/main site=$(mktemp -d)
cp demo/dictionary.json $site
$ingredients $site on aki
$ingredients $site work &
cp demo/recipes.jsonl $site/inbox; sleep 2

$ingredients $site questions aki              # 1. How many grams is しめじ 「1パック」? …
$ingredients $site answer aki 1 --grams 100   # releases recipes 2 and 3
$ingredients $site answer aki 2 --is 玉ねぎ
$ingredients $site waiting; sleep 1           # 4: 味噌 「大さじ1」 (with aki)
$ingredients $site correct aki 1 --grams 90   # reissues 2 and 3
sleep 1; cat $site/outbox/*.jsonl; kill $!
```

## Commands
Each follows `ingredients FOLDER`. The editors' commands work even while the worker is stopped. A refusal or a failure exits with 1, and a wrong command line with 2.

| Command | What it does |
|-|-|
| `work [--timeout 10m] [--per-editor 3] [--trust-desk]` | Runs the worker until a signal stops it |
| `on EDITOR`, `off EDITOR` | Goes on or off duty |
| `questions EDITOR` | Lists that editor's open questions |
| `answer EDITOR NUMBER REPLY`, `skip EDITOR NUMBER` | Answers one, or leaves it for someone else |
| `correct EDITOR NUMBER REPLY` | Changes an answer |
| `teach EDITOR INGREDIENT MEASURE REPLY` | Answers about a measure without being asked |
| `answers`, `waiting` | Lists the answers, or the parked recipes |

REPLY is `--is NAME` for a known ingredient, `--new NAME` for one that the dictionary lacks, `--grams GRAMS` or `--means AMOUNT [--for-all]` for a measure, or `--unmeasurable`. A correction replaces the whole reply.

A reply is about one of the measure, so a question ends with its example's count, as in `豚肉 200g前後 = 200 × 「1g前後」`.

`answers` lists each answer as it was given. If several have come to cover one question, the lowest number counts, and the others' lines end with `(replaced by N)`.

## Meanings
`--means AMOUNT` says that one of the measure is that much of the ingredient: 「大1」 means 大さじ1, 「半分」 1/2個, 「1g前後」 1g and 「お好み量」 適量. The line is then read as if the cook had written that, so it follows any correction of the meant measure. If that measure is unknown, it's asked about next. A meaning is refused for a name or for 大さじ1, if its count is zero, or if it leads the measure back to itself.

`--for-all` shares the meaning with every other ingredient, including later ones. A measure can have only one shared meaning. The dictionary comes first, then an ingredient's own answer, and then the shared meaning, which is used only where it leads to a weight or to unmeasurable. Elsewhere the ingredient's own question is asked.

**A shared meaning can reach an ingredient that it's wrong for.** If 大1 means 大さじ1 for all, 玉ねぎ 大1 is still asked while onions have no spoon weight. Once they have one, those lines are released as a tablespoon of onion, and the question is taken back. To prevent that or put it right, give onions their own answer: `teach aki 玉ねぎ 大1 --grams 300`. Listing 大1 for 玉ねぎ in the dictionary works too.

An ingredient's own answers can still form a circle, as when the dictionary joins two ingredients, or take a line's count above a million. That line stays parked and raises no question, and `waiting` names the answers to correct: `7: しめじ 「1袋」 (check answers 3, 5)`.

## Teaching
Any editor, on duty or not, can `teach` a measure of a known ingredient, whether or not a recipe has such a line. MEASURE is read like a cook's amount, and `""` stands for lines with no amount. The answer takes the next number, is printed as `answers` lists it, and is then like any other. If its question is open with someone, that's taken back.

It's refused for a count other than 1, a volume other than 大さじ1, a weight, or a measure that the dictionary weighs or calls unmeasurable. If the ingredient already has its own answer, the refusal gives the number to `correct`.

## The folder
- **dictionary.json** is yours to supply, as in [demo/dictionary.json](demo/dictionary.json). Restart the worker after you change it. When you rename an ingredient, or add one that editors brought in, keep the earlier name among its `spellings`, and the editors' weights will follow it.
- **inbox/** takes UTF-8 files with a recipe on each line, as in [demo/recipes.jsonl](demo/recipes.jsonl). It's safest to write one under a name that begins with a dot, and then rename it. A sender that runs as another user or on another machine has to, since the worker may not see that its file is still open. Lines that can't be read are reported in **rejected/**.
- **outbox/** gets numbered `.jsonl` files of notices. Read them in order, and remove them if you like. After a crash the last may come again, unchanged.
- **state/** is the program's own record. Back all of it up while the worker is stopped, and don't edit it.

A notice replaces the lower revisions of its recipe, and `"recipe":null` withdraws them. `answers` lists those that it relied on.

```json
{"id":"2","revision":2,"recipe":{"title":"しめじのソテー","ingredients":[{"status":"weighed","name":"シメジ","amount":"1/2パック","ingredient":"しめじ","grams":45.00},{"status":"unmeasurable","name":"塩","amount":"適量","ingredient":"塩"}],"answers":[{"question":1,"version":2}]}}
```

Any word beside a number is taken for a unit, apart from a list of sizes such as 5cm角 and 6枚切り. So a size or a note in other words can get a wrong weight: 18cm型 counts as eighteen of 1cm型, and 100g(2倍) weighs 100 g.

A range that looks shortened, such as 2〜300g, and a weight with an extra, such as 200g+飾り用(20g), are asked about as whole phrases, and can be taught. [NOTES.md](NOTES.md) has the exact rules. Recipes that an earlier release weighed from such lines are withdrawn and parked at the next start. **An extra in other words is missed:** 200g(飾り用20g) weighs 200 g.

The worker keeps every recipe in memory, and rereads state/ when it starts. 200,000 recipes of about ten lines take 750 MB, and 3 seconds to start.

## If a file in state/ is cut short
The size of each file in state/accepted/ and state/issued/ is kept in state/accepted.sizes and state/issued.sizes. If a file is shorter than that, or missing, `work` names it and exits with 1 at the start, even with `--trust-desk`. `waiting` does the same for an accepted file. Put the whole file back to carry on.

**A cut that was made before this release's worker first ran may go unnoticed.** So may one whose line in the list of sizes is lost too, since the worker then takes the file as it finds it.

## If state/ is older than the outbox
After a backup of state/ is put back, outbox/ may have batches that are numbered above all that it records. `work` then names them and exits with 1 at the start, even with `--trust-desk`, and leaves outbox/ untouched. Do one of these:
- Put back a newer state/.
- If there's none, let the reader take those batches, and remove them from outbox/. Start the worker, and send the recipes and give the answers that came after the backup again.

**Once those batches are removed, even by the reader in the usual way, the restore goes unnoticed and revisions may repeat** with other contents. So may the numbers of batches and questions. After a restore, have the reader take each new notice whatever its revision.

## If the desk is behind
state/desk.json holds the editors' answers. If it's lost, or an older one is put back, a recipe's latest notice may cite an answer or a correction that it lacks. Then `work` exits with 1 and issues nothing from it, whether it's starting or already running. `answer`, `correct` and `teach` exit with 1 and change nothing, whether or not the worker has noticed. Do one of these, and they all work again:
- Put back a newer desk.json, and start the worker as usual.
- If there's none, start it once with `work --trust-desk`. Recipes are reissued or withdrawn to match that desk, and lost answers are asked for again. Lost corrections have to be made again, and the notices in state/issued/ show what they were. **Question numbers and versions may then be used again,** so one that a new notice cites may not mean what it did in an earlier one. Revisions still only go up.

The option covers only the desk that the worker starts with. A lost answer or correction that no latest notice cites goes unnoticed. So may one that's lost and given again just as its first notice is being made, by a worker that's starting or for a recipe that has just arrived.

The editors' commands go by state/cited.json, the worker's summary of its notices, and take under 0.2 seconds with 200,000 recipes. Until the worker has written it, they read all the notices.

## What's proved
**Questions and answers**

The desk is the record of who has which question, and of the answers. These rules are proved of it as it's held in memory.
- No question is open twice, or open after it's answered, and no number is used twice.
- Loading a desk that an earlier release saved keeps one of each unanswered question, and every answer's number, version and reply.
- Only the editor who holds a question can answer or skip it. Their answer is filed under that question alone.
- Only a correction changes an answer, and it has to give that answer's number. The answer then has the new reply, in a new version if it differs, and no other changes.
- A measure can be taught only if the ingredient has no answer of its own for it. The answer is filed in version 1 under the next number, closes just the open questions that it covers, and displaces no other answer.
- Beyond that, the desk refuses an answer, a correction or a taught answer only if it's of the wrong kind, such as grams for a name, or is a measure's second shared meaning. Whatever it refuses changes nothing.
- A measure is never given a second shared meaning. A shared meaning applies even if its answer has been replaced for its own ingredient.
- An editor can be asked a question exactly when they're on duty, aren't recorded as having passed on it, and it's neither open nor answered.
- If several answers cover one question, the one with the lowest number counts.
- Taking questions back for time removes exactly the overdue ones, and the next check is never set for after a deadline.

These parts are only tested:
- Telling when two things are the same: measures in different kana, an ingredient before and after a rename, two spellings of an ingredient that editors added, two editors' names, and two meanings.
- Reading an editor's command, including the ingredient and measure that `teach` names, and whether a meaning is shared.
- The other refusals: a meaning that's zero or leads back to itself, and teaching a measure that nobody could be asked about.
- Recording that an editor skipped a question or let it lapse, and when they may get it again.
- Saving the desk, making commands take turns, and the worker's waking on time.

A saved desk that has a question or a number twice is refused, which is checked each time it's read.

**Recipes and notices**
- Every line of every recipe in the worker's memory agrees with the answers that the worker has read.
- A recipe's latest notice releases it exactly when all of its lines are weighed or unmeasurable. It then has every line as it now stands, and lists exactly the answers that they used.
- When the worker reads corrections, each released recipe that used a corrected answer gets one notice, whatever its ingredient. No other released recipe gets any, unless it used a shared meaning where its ingredient now has an answer of its own. This doesn't cover putting back an older desk.json, or a new answer that replaces one with a higher number.
- When the only change is one taught answer, no released recipe gets a notice unless it has a line that comes to that measure of that ingredient.
- Taking back unneeded questions keeps exactly those that some recipe's line waits for.
- The worker takes no answers from [a desk that's behind](#if-the-desk-is-behind), unless it's told to trust it at the start.
- No answer is given, corrected or taught unless the desk has each answer that was found to be cited, in that version or a later one.
- Each notice was true of its recipe when it was made, has the next revision, and differs from the one before. The outbox is handed just those notices, and saves a batch before delivering it.

These parts are only tested:
- That the worker reads each change to the desk, takes back unneeded questions each time, and exits with 1 at a desk that's behind.
- Finding what's cited for an editor's command, and keeping the summary of it up to date.
- Noticing a file that's cut short, or an outbox that's ahead of state/.
- Writing the notices as JSON.
- That a restart rebuilds the same recipes and latest notices from state/, and so reissues nothing needlessly and carries on from the right revision. This relies on state/ being whole and up to date.

**Weights**
- A weight is the line's count times what its measure weighs by the dictionary or an editor, rounded once to 0.01 g, and working it out can't overflow.
- A line is unmeasurable only if the dictionary or an editor said so of its measure or its name.
- Where a line follows meanings, its count and measure are the meant ones. A meaning is followed only where the dictionary is silent.
- Dividing out a fraction such as 1/3, or multiplying two counts, gives the nearest millionth.
- Following meanings always ends, and a circle never resolves a line. A line is parked with no question only if every answer on its way was its ingredient's own.

These parts are only tested:
- Finding the ingredient, count and measure in what a cook or an editor wrote, and reading the dictionary. **The rules above start from that reading, so a misread line can still be released with a wrong weight, or as unmeasurable.**
- The sizes of spoons and cups, and that a meaning multiplies the right two counts.
- That an ingredient's own answer comes before a shared meaning, and which question is asked when a shared meaning leads nowhere.
- That reading a line never stops the worker with a panic.

## What's only tested
Besides the above:
- **The choice of questions** is compared with a plain model of the greedy rule, for recipes that lack up to four answers and editors who answer, skip, come and go. Where groups share no question, it's also compared with every other choice.
- **Amounts and weights** are compared with exact arithmetic, for drawn numbers in each written form and unit, and drawn dictionaries. Every short run of digits and marks is tried, to see that no other form gets a value. Shortened ranges and weights with an extra are drawn too. Sizes, and other notes that change a weight, are tested from a list.
- **Kana** are switched at random in recipes, dictionaries and answers, and the width of editors' names in commands and saved desks. Neither may change the outcome.
- **Renames** are compared with a model, as dictionaries rename, join and split ingredients between answers and corrections.
- **Meanings** are compared with the same line written in the meant amount. The notices, questions, refusals and `waiting` are compared with a model, through drawn meanings, teaching, corrections and dictionaries. The built program also shares and corrects one meaning across 20,000 recipes, and teaches an exception to it.
- **Teaching** is compared with being asked and giving the same reply, for a list of measures and replies. It's also run at the same time as other commands, and on a failing disk.
- **The inbox** is sent drawn sound, faulty, unreadable and hard-linked files, and has to keep each one.
- **The whole program** is compared with a model of its notices, through drawn days of answers, late answers, corrections, kills and power cuts. Other days end with a batch cut short, or with an earlier desk or all of an earlier state/ put back.
- **Recovery** is simulated with kills, power cuts and disk failures partway through the work. The built program is also run on 20,000 recipes, with three editors at once and a kill.
