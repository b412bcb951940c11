# Reviews

## 2027-01-07, at 0e0c3b2
I found no wrong verdict, panic or lost output. There are two lesser bugs, and a gap in the rule on direction that lets an imitation in.

### What I tried
- 600 drawn sites of 350 requests each, with styles, ligatures, marks, right-to-left letters, odd tables and guarded names, with and without `--plain`. Plain spellings were compared with Python's, and positions with the request. Accepted names and alternatives were fed back in, and every file was respelled in normal form D. All of that held.
- Swapping the table's lookalikes into accepted names. Ten got in, all under made-up lines that pair a mark, or a letter that carries one, with something else. Those look like the stated limit on sequences, and I didn't pursue them. None got in with the sample table alone.
- Byte order marks, CR LF, bad UTF-8, controls, a full disk, a folder for a file, a repeated option, the program piped into itself, a table of 3,700 lines, and large queues in six alphabets.

### Bugs, worst first
**1. With guarded names, a queue of long requests takes minutes.**

```sh
seq -f 'staff%.0fx' 0 999 > guarded
seq -f 'staff%.0fxer' 0 999 > innocent
seq -f 'the_quick_brown_fox_the_quick_brown_fox_the_quick_brown_fox%.0f' 10000 19999 > queue
head -n 5000 queue > existing
: > reserved
tmp/main --table sample/lookalikes.txt --existing existing --reserved reserved \
  --guarded guarded --innocent innocent queue
```
- Right: seconds. README.md says that "10,000 requests take seconds with 1,000 guarded names and 1,000 innocent words", and only excepts requests that are nearly all marks or invisible characters. These are 64 characters of ASCII.
- Seen: 242 s, against 4 s without the two lists, and 22 s with no existing names. Built on `nguyễn_thị_hồng_nhung_`, the same queue took 484 s, and 90 s even without the lists. Cut to 25 characters, that one took 42 s.
- The ticket only asked this speed of "ordinary" requests, and smaller runs put 10,000 names of 12 characters at 4 to 25 s.

**2. With `--plain`, a refusal blames letters that aren't disguised.** The table is `m rn`, `admin` is guarded, and the request is `ad…min`.
- Right: the match at 1 to 6, with `…` at most pointed out. NOTES.md says that a match's "characters that pass for others are pointed out", and `m`, `i` and `n` are the guarded name's own letters.
- Seen: the match, and then this line:

  ```text
  at 3, passes for min: U+2026 HORIZONTAL ELLIPSIS, U+006D LATIN SMALL LETTER M, U+0069 LATIN SMALL LETTER I, U+006E LATIN SMALL LETTER N
  ```
- With `moderator` guarded, `m…oderator` and `™oderator` each get eight honest letters listed, while `m...oderator` gets none. NOTES.md allows pointing to "all the rest of the name" as a last resort, but here each request has just one odd character. The verdicts are right.

### For the owner to decide
Each of these was seen with the sample table, and follows the rules as they're written.

1. **A right-to-left name with punctuation between its digits can still be imitated by another order.** Beside the member `דן19-85`, the request `דן85‐19` is accepted. Its hyphen is U+2010, which the table lists as a lookalike of `-`. FriBidi lays both out as `19`, a hyphen, `85` and the letters, on a page of either direction. It needs no lookalike either: beside `א$2.1`, `א1.$2` is accepted, and is laid out identically. Both members keep the rule on direction, so the limit in README.md doesn't cover this. Should such names be refused, or is it one more limit?
2. **Without `--plain`, one character that stands for several can hide a guarded name.** With `admin` guarded, `admi№` and `⒜dmin` are accepted, though they're styles of `admiNo` and `(a)dmin`, which hold it. `--plain` refuses them.
3. **With guarded names, anyone who can fill the queue can stall it.** README.md names this cost. `x`, 60 `´`s and a number take about 0.2 s each, so 10,000 would take over half an hour. No verdict is printed until all are decided.
4. **With `--plain`, a request with a flaw isn't told of a match in its plain spelling.** With `staff` guarded, `staﬃ` followed by U+200B is only told of the invisible character. It's refused again once that's gone.

The limits that the owner has already settled behave as stated: `דן1` gets in beside `1דן`, `MElSTER` beside `Meiſter`, and `Hặn` beside `Hận` under `â ă`. So do `a·d·m·i·n` and `ad—min` with `admin` guarded, and a letter with 40 spacing marks. NOTES.md's two open questions behave as it says, and are still open.

## 2027-01-07, a second review, at e9ad28a
This looked where the first didn't. One bug lets an imitation in, though only of a member with an unusual name. Two more are slight. I found no panic or lost output. The code is as it was at the first review, so what that found is still open.

### What I tried
- A real table: 5,231 pairs from Unicode's confusables, as ICU 72 has them. It loads in 0.2 s, with no warning. Each pair was swapped both ways, alone and beside a mark, and 30,000 names had their case changed too. All that got in was within the stated limits on sequences and on `ſ`. ASCII words of up to three letters only clashed where they should.
- The swaps that the first review didn't pursue, on 4,500 small drawn tables and 11 likely additions to the sample. Most that get in are within the limit on sequences. Bug 1 has the rest.
- 80,000 requests drawn from all the scripts, with that real table and guarded names, with and without `--plain`. Accepted names and alternatives were fed back in, and behaved.
- Which characters a refusal points to, on 24,000 imitations whose swaps were known.
- Links, pipes for files, closed streams, a list emptied during the run, a 75 s pause in the queue, and Python killed between two requests. None changed a verdict.
- A million members (4 s), 10,000 requests for one name with 20,000 of its numbers taken (0.2 s), and five more kinds of request of a million characters (1.4 s at most).

### Bugs, worst first
**1. A free-standing accent after a letter hides the table's line about that letter.**

```sh
printf 'Ali\302\270\nAli_\n' > existing    # Ali¸ and Ali_
: > reserved
printf 'Ali\314\207\302\270\nAli\314\207_\n' |    # the same, with U+0307 on the i
  tmp/main --table sample/lookalikes.txt --existing existing --reserved reserved
```
- Right: both are refused. The sample table has `i iU+0307`, so this is the swap that rule 2 in NOTES.md forbids. Its limit doesn't apply, since the `i` and the dot are adjacent in normal form D.
- Seen: the first is accepted, and the second refused, with or without `--plain`. It's the same if both spellings come in one batch, for the member `Mimi‗K`, and for `Quốc_Tuă¸` beside `Quốc_Tuâ¸` under `â ă`.
- Less likely lines fail with the sequence adjacent too. Under `e ᾳ`, `ᾳ˙` gets in beside `e˙`. With neither a free-standing accent nor an iota below, only 6 of 2,000 drawn tables let such a swap in, and each paired a bare mark with a letter.

**2. Two canonically equivalent spellings of a table can be read differently.** It takes a code with an accented `a` to `f` straight after it.
- Right: the same output, as README.md and rule 4 say.
- Seen: the line `U+2019é x` is read, but in normal form D it stops the run with status 2. With the line `x U+1D41É` and the member `x`, `ᵁÉ` is refused. In normal form D, it's accepted, with no warning.

**3. `--plain --plain` exits with 0.** README.md says 2 for a repeated option. The verdicts are right.

### For the owner to decide
Each of these follows the rules as they're written.

1. **Half-width katakana and one separator get past a guarded name.** With `アドミン` (admin) guarded, `ア_ドミン` and `ｱﾄﾞﾐﾝ` are refused, but `ｱ_ﾄﾞﾐﾝ` is accepted, even with `--plain`. So is `ｻ_ﾎﾟｰﾄ` with `サポート` (support) guarded. The guarded name loses its voicing mark, while the half-width `ﾞ` isn't a mark, and stays. In the same way `R.ene´e` gets past `Renée`, though `Rene´e` doesn't. README.md leads one to expect that separators hide nothing. Should marks be taken off after styles are folded?
2. **A name that's all right-to-left is compared backward with a Latin one.** With `l U+05D5` and `o U+05E1`, Hebrew's vav and samekh, and `oil` both a member and guarded, the request U+05D5 U+05D5 U+05E1 is accepted. FriBidi lays it out as samekh, vav, vav, which reads as `oil`. The opposite order, which doesn't, is refused.
3. **Arabic-Indic digits change places in a left-to-right name too.** With `l U+0661` and `o U+0665`, and the member `paul_oliver`, the request `pau` U+0665 `_` U+0661 `liver` is accepted. On a left-to-right page FriBidi swaps the two digits, so it reads as the member's name. README.md only warns of this for right-to-left names. The four lines here and in 2 are among Unicode's confusables, but not in the sample.
4. **A file in the wrong format can protect nothing, with no warning.** A table in the layout of Unicode's confusables.txt (`0430 ; 0061 ; MA`) takes 37 s to load, and then `pаypal`, with a Cyrillic `а`, is accepted beside `paypal`. So it is with the table `a, а`, or with the guarded line `paypal # staff`. Existing names in UTF-16 with no byte order mark are read too, and the member `Дмитрий` can join again. Should a NUL in a list, or an entry such as `;` on every line of a table, stop the run?
