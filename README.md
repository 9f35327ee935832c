# Unknown Ingredient Questions
Home cooks on a Japanese recipe site spell one ingredient in many ways, and measure it in spoons, packs or pieces. This program turns their recipes into standard ingredients with weights in grams. It goes by a dictionary that you supply. Where that isn't enough, it parks the recipe and asks a few human editors, starting with the questions that would release the most recipes. Each answer applies to every recipe that waits for it, and correcting an answer reissues the recipes that used it.

These words are used throughout:
- The **worker** is the process that keeps running. It takes recipes from an inbox folder, chooses the questions, and writes its results to an outbox folder.
- A **line** is one ingredient of a recipe, with a name and an amount, such as しめじ 2パック.
- A **measure** is the unit of an amount, written as one of it. So 2パック is a count of 2 and the measure 1パック. A line that has no weight, such as 塩 適量, is **unmeasurable**.
- The **desk** is the saved record of who is on duty, who has which question, and the answers. An answer keeps its question's number, and its **version** goes up with each correction.
- A **notice** is what goes out about a recipe. It either releases the recipe with its weights, or withdraws it. It **cites** the answers that it relied on, and its **revision** goes up with each notice about that recipe.
- A **batch** is a numbered file of recipes or of notices.

## Try it
Run this from the top of the project. It sends four recipes, of which the dictionary covers only the first.

```sh
stet build
ingredients=tmp/main site=$(mktemp -d)
cp demo/dictionary.json $site
$ingredients $site on aki
$ingredients $site work &
cp demo/recipes.jsonl $site/inbox; sleep 2

$ingredients $site questions aki              # 1. How many grams is しめじ 「1パック」? …
$ingredients $site answer aki 1 --grams 100   # releases recipes 2 and 3
$ingredients $site answer aki 2 --is 玉ねぎ
$ingredients $site waiting; sleep 1           # 4: 味噌 「大さじ1」 (with aki)
$ingredients $site correct aki 1 --grams 90   # reissues 2 and 3
sleep 1; cat $site/outbox/*.jsonl; kill $!
```

The last line prints five notices. This one has recipe 2 after the correction:

```json
{"id":"2","revision":2,"recipe":{"title":"しめじのソテー","ingredients":[{"status":"weighed","name":"シメジ","amount":"1/2パック","ingredient":"しめじ","grams":45.00},{"status":"unmeasurable","name":"塩","amount":"適量","ingredient":"塩"}],"answers":[{"question":1,"version":2}]}}
```

A notice replaces the lower revisions of its recipe, and one with `"recipe":null` withdraws them.

## Everyday use
### The folder
- **dictionary.json** is yours to supply, as in [demo/dictionary.json](demo/dictionary.json). It comes before any editor's answer. Restart the worker after you change it. When you rename an ingredient, or add one that editors brought in, keep the earlier name among its `spellings`, and the editors' weights will follow it.
- **inbox/** takes UTF-8 files with a recipe on each line, as in [demo/recipes.jsonl](demo/recipes.jsonl). It's safest to write one under a name that begins with a dot, and then rename it. A sender that runs as another user or on another machine has to, since the worker may not see that its file is still open. Lines that can't be read are reported in **rejected/**.
- **outbox/** gets batches of notices. Read them in order, and remove them if you like. After a crash the last may come again, unchanged.
- **state/** is the program's own record. Back all of it up while the worker is stopped, and don't edit it.

At each start the worker reads every recipe again. It reissues or withdraws those that a new dictionary, or a new version of the program, reads differently.

### Commands
Each command follows `ingredients FOLDER`. The editors' commands work even while the worker is stopped. A refusal or a failure exits with 1, and a wrong command line with 2.

| Command | What it does |
|-|-|
| `work [--timeout 10m] [--per-editor 3] [--trust-desk]` | Runs the worker until a signal stops it |
| `on EDITOR`, `off EDITOR` | Goes on or off duty |
| `questions EDITOR` | Lists that editor's open questions |
| `answer EDITOR NUMBER REPLY`, `skip EDITOR NUMBER` | Answers one, or leaves it for someone else |
| `correct EDITOR NUMBER REPLY` | Changes an answer |
| `teach EDITOR INGREDIENT MEASURE REPLY` | Answers about a measure without being asked |
| `answers`, `waiting` | Lists the answers, or the parked recipes |

An editor is handed up to `--per-editor` questions at a time, and each is taken back after `--timeout`. `--trust-desk` is for [recovery](#if-the-desk-is-behind).

REPLY is `--is NAME` for a known ingredient, `--new NAME` for one that the dictionary lacks, `--grams GRAMS` or `--means AMOUNT [--for-all]` for a measure, or `--unmeasurable`. Any editor, on duty or not, may correct an answer, and the correction replaces the whole reply.

A reply is about one of the measure, so a question ends with its example's count, as in `豚肉 200g前後 = 200 × 「1g前後」`. An amount that's too doubtful to split into a count and a measure, such as 2〜300g or 200g+飾り用(20g), is asked about as a whole phrase. [NOTES.md](NOTES.md) has the exact rules for that, and for the choice of questions.

`answers` lists each answer as it was given. If several have come to cover one question, as when the dictionary joins two ingredients, the lowest number counts, and the others' lines end with `(replaced by N)`.

### Meanings
`--means AMOUNT` says that one of the measure is that much of the ingredient: 「大1」 means 大さじ1, 「半分」 1/2個, 「1g前後」 1g and 「お好み量」 適量. The line is then read as if the cook had written that, so it follows any correction of the meant measure. If that measure is unknown, it's asked about next. A meaning is refused for a name or for 大さじ1, if its count is zero, or if it leads the measure back to itself.

`--for-all` shares the meaning with every other ingredient, including later ones. A measure can have only one shared meaning. An ingredient's own answer comes before the shared meaning, which is used only where it leads to a weight or to unmeasurable. Elsewhere the ingredient's own question is asked.

An ingredient's own answers can still form a circle, as when the dictionary joins two ingredients, or take a line's count above a million. That line is stuck: it stays parked and raises no question, and `waiting` names the answers to correct, as in `7: しめじ 「1袋」 (check answers 3, 5)`.

### Teaching
Any editor, on duty or not, can `teach` a measure of a known ingredient, whether or not a recipe has such a line. MEASURE is read like a cook's amount, so it may be a whole phrase, and `""` stands for lines with no amount. The answer takes the next number, is printed as `answers` lists it, and is then like any other. If its question is open with someone, that's taken back.

Teaching is refused for a count other than 1, a volume other than 大さじ1, a weight, or a measure that the dictionary weighs or calls unmeasurable. If the ingredient already has its own answer, the refusal gives the number to `correct`.

## Recovery
After a crash or a power cut, just start the worker again. In the three cases below, state/ has lost something, and the worker exits with 1. Some losses [go unnoticed](#losses-that-go-unnoticed).

### If a file in state/ is cut short
The size of each batch in state/accepted/ and state/issued/ is kept in state/accepted.sizes and state/issued.sizes. If a batch is shorter than that, or missing, `work` names it and refuses to start, even with `--trust-desk`. `waiting` does the same for an accepted batch. Put the whole file back to carry on.

### If state/ is older than the outbox
After a backup of state/ is put back, outbox/ may have batches that are numbered above all that it records. `work` then names them and refuses to start, even with `--trust-desk`, and leaves outbox/ untouched. Do one of these:
- Put back a newer state/.
- If there's none, let the outbox's reader take those batches, and remove them from outbox/. Start the worker, and send the recipes and give the answers that came after the backup again.

After any restore of state/, have the reader take each new notice whatever its revision.

### If the desk is behind
The desk is saved in state/desk.json. It backs a notice if it has each answer that the notice cites, in that version or a later one. If the file is lost, or an older one is put back, it may not back some recipe's latest notice, and then it's **behind**. `work` exits with 1 and issues nothing from it, whether it's starting or already running. `answer`, `correct` and `teach` exit with 1 and change nothing, whether or not the worker has noticed. Do one of these, and they all work again:
- Put back a newer desk.json, and start the worker as usual.
- If there's none, start it once with `work --trust-desk`, which covers only the desk that it starts with. Recipes are reissued or withdrawn to match that desk, and lost answers are asked for again. Lost corrections have to be made again, and the notices in state/issued/ show what they were. **Question numbers and versions may then be used again,** so one that a new notice cites may not mean what it did in an earlier one. Revisions still only go up.

## Known limits
### Lines that are misread
Each of these can put out wrong data with no warning.
- **ほどほど ("in moderation") is read as a blank amount,** which is a bug. If the dictionary calls it unmeasurable, so are all lines with no amount, and an answer about either covers both.
- **A size or a note in words that the program doesn't list is missed.** Any other word beside a number is taken for a unit, so 18cm型 counts as eighteen of 1cm型, and the egg size in 卵 2L as two liters. 100g(2倍), 100g(それぞれ) and 100g(1個に付き) all weigh 100 g, and 200g(飾り用20g) weighs 200 g. (L)卵 weighs as any egg.
- **A weight in brackets is the whole line's.** しめじ 1/2袋(200g) weighs 200 g, even if the cook meant half of a 200 g bag. No editor can change a line that's read as grams.
- **Case is ignored in measures.** 1T and 1t, which some cooks use for a tablespoon and a teaspoon, are one question.
- **Kana is ignored in names.** If さけ is a spelling of 酒, then サケ, which is salmon, is released as 酒, and no editor can put it right.
- **A ditto mark (〃) is asked about as a measure,** without the line above it. Its one answer then applies to that ingredient in every recipe.
- **A shared meaning can reach an ingredient that it's wrong for.** If 大1 means 大さじ1 for all, 玉ねぎ 大1 is still asked while onions have no spoon weight. Once they have one, those lines are released as a tablespoon of onion, and the question is taken back. To prevent that or put it right, use `teach aki 玉ねぎ 大1 --grams 300`, or list 大1 for 玉ねぎ in the dictionary.

### Questions and answers
- **After a rename, a correction that changes nothing can reissue recipes,** which is a bug. If an answer said `--is たまねぎ`, and the dictionary now calls that 玉ねぎ, the same reply makes a new version and a needless notice. No weight is wrong.
- **A correction that the dictionary overrides looks as if it worked.** It succeeds, and `answers` lists it with no note, but the recipes keep the dictionary's weight.
- **An added ingredient isn't known by its own name.** After 香菜 is answered `--new パクチー`, a line that says パクチー is still asked about, and may get a different answer.
- **The choice of questions is greedy.** It may miss the best set, and can't foresee a measure behind an unknown name. A question that holds up few recipes can wait for as long as better ones keep arriving.
- **Editors' names are taken on trust,** so the folder's permissions are the only access control.

### Running the worker
- **A changed dictionary needs a restart.** Until then `waiting` reads the new one and the worker the old, so a parked recipe can be missing from both `waiting` and the outbox.
- **An earlier form of a recipe can replace a later one.** Files with the same modification time are taken by name, so 9.jsonl comes after 10.jsonl, and wins. So does an older file that its sender still has open when the newer one arrives.
- **Every recipe is kept in memory.** 200,000 recipes of about ten lines take 750 MB, and 3 seconds to start. Every notice stays in state/issued/ and is read at each start, so with 1.5 GB of them a start took 11 seconds.
- **The editors' commands are slower without state/cited.json,** which is the worker's summary of what the notices cite. With it, `answer`, `correct` and `teach` take under 0.2 seconds at 200,000 recipes. Until the worker has written it, they read all the notices.

### Losses that go unnoticed
- **A batch that's cut short may go unnoticed if its size isn't on record,** since the worker then takes it as it finds it. That happens if its line in the list of sizes is lost too, or if it was cut while only a version of the program that kept no sizes had run.
- **A restore of state/ goes unnoticed once the later batches have left outbox/,** even if the reader removed them in the usual way. Revisions may then repeat with other contents, and so may the numbers of batches and questions.
- **A lost answer or correction goes unnoticed if no latest notice cites it.** A withdrawal cites nothing, so an older desk can undo a correction that withdrew a recipe, and release it with the mistake again.
- **An answer that's lost and given again may go unnoticed** if that happens just as its first notice is being made, by a worker that's starting or for a recipe that has just arrived.

## What's proved
`stet prove` proves these rules for every input. They start from the ingredient, count and measure that were read from a line, so **a misread line can still be released with a wrong weight, or as unmeasurable.**

**Questions and answers.** These are proved of the desk as it's held in memory. A saved desk that has a question or a number twice is refused, which is checked each time it's read.
- No question is open twice, or open after it's answered, and no number is used twice.
- Loading a desk that an older version of the program saved keeps one of each unanswered question, and every answer's number, version and reply.
- Only the editor who holds a question can answer or skip it. Their answer is filed under that question alone.
- Only a correction changes an answer, and it has to give that answer's number. The answer then has the new reply, in a new version if it differs, and no other changes.
- A measure can be taught only if the ingredient has no answer of its own for it. The answer is filed in version 1 under the next number, closes just the open questions that it covers, and displaces no other answer.
- Beyond that, the desk refuses an answer, a correction or a taught answer only if it's of the wrong kind, such as grams for a name, or is a measure's second shared meaning. Whatever it refuses changes nothing.
- A measure is never given a second shared meaning. A shared meaning applies even if its answer has been replaced for its own ingredient.
- An editor can be asked a question exactly when they're on duty, aren't recorded as having skipped it or let it lapse, and it's neither open nor answered.
- If several answers cover one question, the one with the lowest number counts.
- Taking questions back for time removes exactly the overdue ones, and the next check is never set for after a deadline.

**Recipes and notices.** A line is resolved once it's weighed or unmeasurable.
- Every line of every recipe in the worker's memory agrees with the answers that the worker has read.
- A recipe's latest notice releases it exactly when all of its lines are resolved. It then has every line as it now stands, and cites exactly the answers that they used.
- When the worker reads corrections, each released recipe that used a corrected answer gets one notice, whatever its ingredient. No other released recipe gets any, unless it used a shared meaning where its ingredient now has an answer of its own. This doesn't cover putting back an older desk.json, or a new answer that replaces one with a higher number.
- When the only change is one taught answer, no released recipe gets a notice unless it has a line that comes to that measure of that ingredient.
- Taking back unneeded questions keeps exactly those that some recipe's line waits for.
- The worker takes no answers from [a desk that's behind](#if-the-desk-is-behind), unless it's told to trust it at the start. Once it's running, this leaves out any notice whose recipe was lost from state/accepted/.
- No answer is given, corrected or taught unless the desk has each answer that was found to be cited, in that version or a later one.
- Each notice was true of its recipe when it was made, has the next revision, and differs from the one before. The outbox is handed just those notices, and saves a batch before delivering it.

**Weights.**
- A weight is the line's count times what its measure weighs by the dictionary or an editor, rounded once to 0.01 g, and working it out can't overflow.
- A line is unmeasurable only if the dictionary or an editor said so of its measure or its name.
- Where a line follows meanings, its count and measure are the meant ones. A meaning is followed only where the dictionary is silent.
- Dividing out a fraction such as 1/3, or multiplying two counts, gives the nearest millionth.
- Following meanings always ends, and a circle never resolves a line. A line is parked with no question only if every answer on its way was its ingredient's own.

## What's only tested
Everything else is only tested, by `stet test --scripts`. Many tests draw their inputs at random, and compare the program with a model, which is a second, plainer version of its rules.
- **Reading lines.** This covers finding the ingredient, count and measure in what a cook or an editor wrote, reading the dictionary, the sizes of spoons and cups, and that no line stops the worker with a panic. Drawn numbers in each form and unit, and drawn dictionaries, are compared with exact arithmetic. Every short run of digits and marks is tried, to see that no other form gets a value. Shortened ranges and weights with an extra are drawn too, while sizes and other notes come from a list.
- **Telling when two things are the same.** This covers measures in different kana, an ingredient before and after a rename, two spellings of an ingredient that editors added, two editors' names, and two meanings. Kana and widths are switched at random, which mustn't change the outcome. Dictionaries that rename, join and split ingredients are compared with a model.
- **Choosing questions.** The choice is compared with a model, for recipes that lack up to four answers and editors who answer, skip, come and go. Where groups of recipes share no question, it's also compared with every other choice. Recording that an editor skipped a question or let it lapse, and when they may get it again, is only tested too.
- **The rest of meanings.** This covers that a meaning multiplies the right two counts, that an own answer comes before a shared meaning, which question is asked when a shared meaning leads nowhere, and refusing a meaning that's zero or leads back to itself. Lines are compared with the same line in the meant amount, and the notices, questions, refusals and `waiting` with a model.
- **The editors' commands.** This covers reading a command, including what `teach` names and whether a meaning is shared, refusing to teach what nobody could be asked, saving the desk, and taking turns. Teaching is compared with being asked and giving the same reply. Commands are also run at the same time, and on a failing disk.
- **The worker's rounds.** This covers waking on time, reading each change to the desk, taking back unneeded questions each time, and writing the notices as JSON. The whole program is compared with a model through drawn days of answers, late answers, corrections, kills and power cuts.
- **The inbox.** It's sent drawn sound, faulty, unreadable and hard-linked files, and has to keep each one.
- **Restarts.** A restart has to rebuild the same recipes and latest notices from a whole, up-to-date state/, and so reissue nothing needlessly and carry on from the right revision. This is simulated with kills, power cuts and disk failures partway through the work.
- **Noticing losses.** This covers a batch that's cut short, a state/ that's older than the outbox, exiting with 1 at a desk that's behind, finding what's cited for an editor's command, and keeping the summary of it up to date. Drawn days end with each kind of loss.
- **Load.** The built program is run on 20,000 recipes, with three editors at once and a kill. It also shares and corrects one meaning across as many, and teaches an exception to it.

## Where the code is
All of it is in src/, and starts at main.stet. amounts.stet and weighing.stet read a line, and catalog.stet keeps every recipe up to date with the answers. desk.stet has the rules for questions and answers, and planner.stet chooses what to ask. worker.stet and editors.stet run the commands, and backing.stet decides whether the desk is behind. Each module's tests are beside it. Those in src/scenes/ run the whole program on a simulated machine, and the scripts in test/ run the built one.
