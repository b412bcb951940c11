# Notes

## Rules that must always hold
1. No two accepted names share a comparison form, even in one batch, and none shares one with an existing name or a reserved word.
2. Swapping part of a member's name for something that the table says looks the same never gets a newcomer in, whatever free-standing accent follows it, within README.md's three limits on sequences.
3. No accepted name hides an invisible character or a stack of accents.
4. Canonically equivalent spellings, in the queue or in any list, get the same verdict.
5. Every suggested alternative would be accepted if it were requested next, both straight after the refusal and after the batch.
6. Nobody is refused without a reason: a clean name that's like no other, and has no match that counts, is accepted. With `--plain`, that has to be true of its plain spelling too.
7. Changing the case of a member's letters and swapping in the table's lookalikes never gets a newcomer in, within those limits. Writing `ſ` as `S` is a change of style, and not of case.
8. No accepted name is longer than 64 characters, or has a character that may be drawn out of order.
9. No accepted name has a match of a guarded name that counts, wherever in the name it is. Separators and marks never hide one, whatever style the marks are written in.
10. With `--plain`, every accepted name and every alternative is printed in its plain spelling. Without it, none is respelled.

## Other rules

### Files
- Every line of the queue is a request, and isn't trimmed. An empty line is refused, and so is one that isn't UTF-8. A NUL there is an invisible character.
- In the other files, blank lines are skipped. The run stops at a line that isn't UTF-8, has a carriage return in the middle, or has a NUL, even in a comment.
- A guarded name with nothing visible but separators and marks, in any style, stops the run before any verdict. So does one that's only free-standing accents, such as `´`.

### Which names are alike
- Requests are decided in order. The first of two lookalikes wins, and a refused request holds nothing. Existing names and reserved words are protected even if they're flawed, have a match or look like each other.
- Case doesn't tell names apart, so a table that says `I` looks like `l` also makes `mail` clash with `mall`. Case is as Unicode folds it, so Turkish's `ı` only matches `I` if the table says so.
- One accent does tell names apart (`José` and `Jose` can both join), unless the table pairs them. If the table pairs an accent with a character that normalization sorts to another place, such as an Arabic vowel or an apostrophe, then its order among a letter's marks doesn't.
- A free-standing accent counts as being on the letter before it, so `Jose´` clashes with `José`. If the table pairs `´` with the apostrophe, so does `Jose'`. But it doesn't come between a letter and its own marks: under `â ă`, `Tuă¸` clashes with `Tuâ¸`.
- Looking alike carries over: `a b` and `b c` make `a` look like `c`. A line also covers other cases and styles of its characters, unless that would join different ASCII letters through a foreign one, as Greek's `Ν` and `ν` would join `n` and `v`. If two listed characters would give an unlisted one different ASCII letters, a style wins over another case: with `u µ` (the micro sign) and `M Μ`, Greek's `μ` looks like `u`. The table's order doesn't matter.
- A table *splits* a foreign letter if it makes its capital and small forms look like ASCII texts that don't clash, as the sample does for nu (`N`, `v`) and upsilon (`Y`, `u`). That may be only in a style, under an accent or in a sequence, as with `u ύ` and `Y Ύ`. `B ß` splits `ß`, whose capital is `SS`, but `ss` itself isn't that letter. The long `ſ` is a style of `s`, and so is never split.
- If either of two names has a split letter, in any case or style, accented or not, they also clash when they would with each such pair of texts counted as one. So `νan` clashes with both `nan` and `van`, which don't clash with each other. A refusal only names such a clash if there's no ordinary one.

### Length and flaws
- A request of more than 64 characters, counted in normal form C, is refused without being compared or searched. Its verdict is an empty name's, alternatives included, with the reason `the name is longer than 64 characters`. One of a million characters takes no more than a few seconds.
- Any visible character may be used, except private-use characters and those that are newer than Python's Unicode data. Spaces are refused as invisible, and so are the joiners that Persian, Indic scripts and emoji use.
- A letter may carry two accents, and four marks in all, counting those that belong to a script, such as Thai's vowels, even if that's not the letter's own script. A ready-made letter may have more accents. None of those may be repeated on a letter, and no mark may begin a name. Marks that take room of their own, such as Devanagari's `ा`, don't count toward a stack, and may repeat. So may Hangul's conjoining letters.
- A character runs left to right if its bidirectional class is L, and right to left if it's R or AL. Leaving aside those with another flaw, the first that runs either way sets the name's direction. Each that runs the other way is a flaw, `may be drawn out of order`, and in a right-to-left name so is each character before that first one.

### Matches of guarded names
- A *run* is one or more adjacent characters of a request, in normal form C. It *matches* a guarded name if the two would clash as whole names in any of three readings:
  - As they're written.
  - Without their separators and marks. The *separators* are the ASCII punctuation and symbols that clash with no ASCII letter or digit, and any character that clashes with one of those. The *marks* are those that count toward a stack, including a ready-made letter's. A separator with a mark, such as `≠`, is lost whole. `·`, `•` and `…` are neither, unless the table pairs them with a separator.
  - Without the marks in each character's normal form KD as well. So `ﾞ` and a free-standing `´` are lost whole, and `ǆ` leaves `dz`. A character that clashes with an ASCII letter or digit keeps those marks.
- A match doesn't count if it holds a shorter match of the same name, or lies inside a longer run that spells an innocent word, apart from case, style and invisible characters.

### What a refusal says
- Names are printed in normal form C, and positions count its characters from 1. A flawed character is shown as `<U+200B>`, in an existing name or a reserved word too.
- A whole-name clash comes first, then the matches, by first position and then by last, and then the flaws. A run is listed once, with the earliest guarded name for which it counts.
- For a clash or a match, a refusal points to the shortest runs of letters that pass for others, even one that may be drawn out of order. If it finds none within four letters, it points to all the rest. In a match it never points to a separator, even as part of a sequence such as `|<` for `k`.

### Alternatives
- A refusal gets up to three alternatives, none like another: a *stem*, and then the stem with a number. Just enough characters come off its end to make room for the number within the 64. Alternatives aren't held, so two refusals may offer the same one.
- The stem is worked out in these steps:
  1. The request loses its flaws and matches. An accent on a letter that's left out moves to the letter before, unless it would be a flaw there.
  2. If it had a match, it loses the separators at either end, and becomes `user` if no letter is left. A mark in another style, such as `ﾞ`, isn't a letter.
  3. If it had no match, it becomes `user` if nothing's left, and if it imitated an ASCII name with some foreign letters, it becomes that name. With `--plain`, styled letters count as ASCII ones here, so `𝐩а𝐲𝐩𝐚𝐥`, with a Cyrillic `а`, gets `paypal2`.
  4. With `--plain`, it's respelled, and loses any flaws that this gives it.
  5. If its first 64 characters have a match that counts, it becomes `user`. If `user` has one too, there are no alternatives.

### With `--plain`
- The plain spelling starts from normal form C, and is put in that form again. So `ẛ` stays, even if it's typed as `ſ` and a dot.
- Though both spellings have to pass, only the plain one is held. With the sample table, `ſam` looks like the member `sarn` and `ſred` like the member `fred`, but `fam` can join after `ſam` has become `sam`.
- A refusal names the request's clash, or else its plain spelling's. It lists the request's flaws and matches, or if there are none, its plain spelling's, each at the typed characters that it comes from. A plain spelling of more than 64 characters isn't compared or searched. If that's the only fault, the verdict is that of any request that's too long.
