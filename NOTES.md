# Notes

## Open questions
- **What if a correction leaves a released recipe unresolved?** Correcting a name can lead to a measure that nobody has weighed. The recipe can't be reissued yet, and its old weights are known to be wrong. So a notice withdraws it, and it's parked, and released again once it's resolved.
- **Do "the questions that would release the most" count one at a time, or together?** Together: two questions that hold up ten recipes go before one that holds up four. A question that holds up few recipes can wait for as long as better ones keep arriving.
- **Who may mark a line unmeasurable?** An editor, or the dictionary, for amounts such as 適量. The program never does so by itself, even for a blank amount.
- **Who may correct an answer?** Any editor, on duty or not. Names are taken on trust, so the folder's permissions are the only access control.

## Rules that always hold
1. The same question is never open with two editors at once.
2. A recipe is released only when every line is resolved or explicitly marked unmeasurable.
3. Correcting an answer reissues exactly the recipes that used it.
4. An answer reaches every recipe that waits for it, and its question isn't asked again.
5. A question that's left unanswered is taken back, and a late answer can't overwrite anyone's.
6. A crash loses no recipe and no confirmed answer, and never gives one revision two meanings.
