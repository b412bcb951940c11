# Reviews

## 2027-01-07, at 0e0c3b2
I found no wrong verdict, panic or lost output. There are two lesser bugs, and a gap in the rule on direction that lets an imitation in.

### What I tried
- 600 drawn sites of 350 requests each, with styles, ligatures, marks, right-to-left letters, odd tables and guarded names, with and without `--plain`. Plain spellings were compared with Python's, and positions with the request. Accepted names and alternatives were fed back in, and every file was respelled in normal form D. All of that held.
- Swapping the table's lookalikes into accepted names. Ten got in, all under made-up lines that pair a mark, or a letter that carries one, with something else. Those look like the stated limit on sequences, and I didn't pursue them. None got in with the sample table alone.
- Byte order marks, CR LF, bad UTF-8, controls, a full disk, a folder for a file, a repeated option, the program piped into itself, a table of 3,700 lines, and large queues in six alphabets.

### Bugs, worst first
**1. With guarded names, a queue of long requests takes minutes.**

```sh
seq -f 'staff%.0fx' 0 999 > guarded
seq -f 'staff%.0fxer' 0 999 > innocent
seq -f 'the_quick_brown_fox_the_quick_brown_fox_the_quick_brown_fox%.0f' 10000 19999 > queue
head -n 5000 queue > existing
: > reserved
tmp/main --table sample/lookalikes.txt --existing existing --reserved reserved \
  --guarded guarded --innocent innocent queue
```
- Right: seconds. README.md says that "10,000 requests take seconds with 1,000 guarded names and 1,000 innocent words", and only excepts requests that are nearly all marks or invisible characters. These are 64 characters of ASCII.
- Seen: 242 s, against 4 s without the two lists, and 22 s with no existing names. Built on `nguyễn_thị_hồng_nhung_`, the same queue took 484 s, and 90 s even without the lists. Cut to 25 characters, that one took 42 s.
- The ticket only asked this speed of "ordinary" requests, and smaller runs put 10,000 names of 12 characters at 4 to 25 s.

**2. With `--plain`, a refusal blames letters that aren't disguised.** The table is `m rn`, `admin` is guarded, and the request is `ad…min`.
- Right: the match at 1 to 6, with `…` at most pointed out. NOTES.md says that a match's "characters that pass for others are pointed out", and `m`, `i` and `n` are the guarded name's own letters.
- Seen: the match, and then this line:

  ```text
  at 3, passes for min: U+2026 HORIZONTAL ELLIPSIS, U+006D LATIN SMALL LETTER M, U+0069 LATIN SMALL LETTER I, U+006E LATIN SMALL LETTER N
  ```
- With `moderator` guarded, `m…oderator` and `™oderator` each get eight honest letters listed, while `m...oderator` gets none. NOTES.md allows pointing to "all the rest of the name" as a last resort, but here each request has just one odd character. The verdicts are right.

### For the owner to decide
Each of these was seen with the sample table, and follows the rules as they're written.

1. **A right-to-left name with punctuation between its digits can still be imitated by another order.** Beside the member `דן19-85`, the request `דן85‐19` is accepted. Its hyphen is U+2010, which the table lists as a lookalike of `-`. FriBidi lays both out as `19`, a hyphen, `85` and the letters, on a page of either direction. It needs no lookalike either: beside `א$2.1`, `א1.$2` is accepted, and is laid out identically. Both members keep the rule on direction, so the limit in README.md doesn't cover this. Should such names be refused, or is it one more limit?
2. **Without `--plain`, one character that stands for several can hide a guarded name.** With `admin` guarded, `admi№` and `⒜dmin` are accepted, though they're styles of `admiNo` and `(a)dmin`, which hold it. `--plain` refuses them.
3. **With guarded names, anyone who can fill the queue can stall it.** README.md names this cost. `x`, 60 `´`s and a number take about 0.2 s each, so 10,000 would take over half an hour. No verdict is printed until all are decided.
4. **With `--plain`, a request with a flaw isn't told of a match in its plain spelling.** With `staff` guarded, `staﬃ` followed by U+200B is only told of the invisible character. It's refused again once that's gone.

The limits that the owner has already settled behave as stated: `דן1` gets in beside `1דן`, `MElSTER` beside `Meiſter`, and `Hặn` beside `Hận` under `â ă`. So do `a·d·m·i·n` and `ad—min` with `admin` guarded, and a letter with 40 spacing marks. NOTES.md's two open questions behave as it says, and are still open.
