# Unknown Ingredient Questions
A worker turns Japanese recipes into standard ingredients with weights. It parks those with unknown names or measures, and asks the editors on duty the questions that would release the most of them.

## Try it
Build it with `stet build`, and then:

```sh
ingredients=tmp/main site=$(mktemp -d)
cp demo/dictionary.json $site
$ingredients $site on aki
$ingredients $site work &
cp demo/recipes.jsonl $site/inbox; sleep 2

$ingredients $site questions aki              # 1. How many grams is しめじ 「1パック」? …
$ingredients $site answer aki 1 --grams 100   # releases recipes 2 and 3
$ingredients $site answer aki 2 --is 玉ねぎ
$ingredients $site waiting; sleep 1           # 4: 味噌 「大さじ1」 (with aki)
$ingredients $site correct aki 1 --grams 90   # reissues 2 and 3
sleep 1; cat $site/outbox/*.jsonl; kill $!
```

## Commands
Each follows `ingredients FOLDER`. The editors' commands work even while the worker is stopped. A refusal or a failure exits with 1, and a wrong command line with 2.

| Command | What it does |
|-|-|
| `work [--timeout 10m] [--per-editor 3]` | Runs the worker until a signal stops it |
| `on EDITOR`, `off EDITOR` | Goes on or off duty |
| `questions EDITOR` | Lists that editor's open questions |
| `answer EDITOR NUMBER REPLY`, `skip EDITOR NUMBER` | Answers one, or leaves it for someone else |
| `correct EDITOR NUMBER REPLY` | Changes an answer |
| `answers`, `waiting` | Lists the answers, or the parked recipes |

REPLY is `--is NAME` for a known ingredient, `--new NAME` for one that the dictionary lacks, `--grams GRAMS` for a measure, or `--unmeasurable`.

## The folder
- **dictionary.json** is yours to supply, as in [demo/dictionary.json](demo/dictionary.json). Restart the worker after you change it.
- **inbox/** takes UTF-8 files with a recipe on each line, as in [demo/recipes.jsonl](demo/recipes.jsonl). It's safest to write one under a name that begins with a dot, and then rename it. Lines that can't be read are reported in **rejected/**.
- **outbox/** gets numbered `.jsonl` files of notices. Read them in order, and remove them if you like. After a crash the last may come again, unchanged.
- **state/** is the program's own record. Back it up, and don't edit it.

A notice replaces the lower revisions of its recipe, and `"recipe":null` withdraws them. `answers` lists those that it relied on.

```json
{"id":"2","revision":2,"recipe":{"title":"しめじのソテー","ingredients":[{"status":"weighed","name":"シメジ","amount":"1/2パック","ingredient":"しめじ","grams":45.00},{"status":"unmeasurable","name":"塩","amount":"適量","ingredient":"塩"}],"answers":[{"question":1,"version":2}]}}
```

The worker keeps every recipe in memory, and rereads state/ when it starts. 200,000 recipes of about ten lines take 750 MB, and 3 seconds to start.

## What's proved
- The desk never has one question open twice, or open after it's answered. Only the editor who holds a question's number can answer, and only a correction changes an answer. Taking questions back removes exactly the overdue ones. The lock that makes commands take turns at the desk, and the timer, are only tested.
- A release is made only when every line is weighed or unmeasurable, and it leaves no line out. A line is unmeasurable only if the dictionary or an editor said so.
- Once the worker has read the answers, every line of every recipe in its memory agrees with them, and an answer changes no line that didn't consult it. That notices then go out for exactly the recipes that used a corrected answer is only tested, against a model.

Also only tested are the reading of names and amounts, the arithmetic of weights, the choice of questions, and recovery from kills, power cuts and disk failures.
