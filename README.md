# Lookalike Username Checker

This command helps a community site allow usernames in any script without letting a newcomer pass for an established member. You give it your members' names, your reserved words, a table of characters that look alike and a queue of requested names. It accepts or refuses each request. A refusal points to the characters that could fool a reader, and suggests names that are free.

## Checking a queue of requests
Building it needs Stet, Python 3.11 or later and a C compiler. These commands, run from this folder, build it and check the sample queue.

```sh
stet build
tmp/main --table sample/lookalikes.txt --existing sample/existing.txt \
  --reserved sample/reserved.txt sample/requests.txt
```
```text
1: accepted Дмитрий
2: refused pаypal
  looks like the existing name paypal
  at 2, passes for a: U+0430 CYRILLIC SMALL LETTER A
  free: paypal2 paypal3 paypal4
3: refused adrnin
  looks like the reserved word admin
  at 3, passes for m: U+0072 LATIN SMALL LETTER R, U+006E LATIN SMALL LETTER N
  free: adrnin2 adrnin3 adrnin4
4: accepted Zoë
5: refused Zoë
  looks like the newly accepted name Zoë
  free: Zoë2 Zoë3 Zoë4
6: refused an<U+200B>na
  at 3, invisible character: U+200B ZERO WIDTH SPACE
  free: anna anna2 anna3
7: refused René<U+0301>
  at 5, repeated accent: U+0301 COMBINING ACUTE ACCENT
  free: René René2 René3
```

Each verdict begins with the request's line number. A request is refused if it looks like a name that's taken, even one from earlier in the queue. It's also refused if it's empty, has more than 64 characters, or has a *flaw*: an invisible or unknown character, a stray, repeated or stacked accent, or a character that may be drawn out of order. For example, a page may draw `1דן` like `דן1`. Existing names and reserved words are protected at any length.

With no file of requests, or with `-`, the command reads standard input. It changes no file, so add the accepted names to your existing ones before the next batch. It exits with 0 once every request has a verdict, and with 2 for a wrong or repeated option, a bad file or output that was lost. If you move the program, keep the folder main.foreign beside it.

Before you rely on it, read the [limits](#limits). NOTES.md has the finer rules.

## Guarding the staff's names
A reserved word only blocks a whole name, so reserving `admin` leaves `admin2` free. A name in the optional list `--guarded` is refused inside longer ones too, even if it's broken up by separators or given accents, as in `a.d.m.i.n`, `ádmin` or `a´dmin`. The optional list `--innocent` has longer words that may hold a guarded name. Those have to be spelled as listed, apart from case and style, and they excuse nothing else.

```sh
printf 'site_adrnin\nBadminton_fan\n' | tmp/main --table sample/lookalikes.txt \
  --existing sample/existing.txt --reserved sample/reserved.txt \
  --guarded sample/guarded.txt --innocent sample/innocent.txt
```
```text
1: refused site_adrnin
  at 6 to 11, reads as the guarded name admin
  at 8, passes for m: U+0072 LATIN SMALL LETTER R, U+006E LATIN SMALL LETTER N
  free: site site2 site3
2: accepted Badminton_fan
```

## Giving out names that others can type
With `--plain`, a newcomer gets the *plain spelling* of their request, and alternatives are offered in it too. That replaces each character whose normal form KC is all ASCII, such as `ｔ`, `ﬁ` or `²`, with that form. Case is kept, and other characters stay as they are.

```sh
printf 'ｔａｒｏ\n𝐩aypal\n' | tmp/main --table sample/lookalikes.txt \
  --existing sample/existing.txt --reserved sample/reserved.txt --plain
```
```text
1: accepted taro
  typed as ｔａｒｏ
2: refused 𝐩aypal
  looks like the existing name paypal
  at 1, passes for p: U+1D429 MATHEMATICAL BOLD SMALL P
  free: paypal2 paypal3 paypal4
```

It's the name after `accepted` that goes in your existing names. A request has to pass both as it's typed and in its plain spelling, so 33 `ﬁ`s are too long, and `staﬃ` holds the guarded name `staff`.

## Writing the files
All the files are UTF-8, with lines that end in LF or CR LF. The queue and the lists have one name on each line.

Each line of the table lists two or more characters or sequences that look alike, in any order, as in `m rn`. A `#` begins a comment there. You can start from sample/lookalikes.txt.

In the table, a character can also be written by its code, as in `U+0430`.
- A code of five or six digits has to be in capitals, with no zero in front.
- A hex digit straight after a code needs a code of its own, as in `U+2019U+0041`. So `U+0430e` stops the run, and is written `U+0430U+0065`.
- An entry that's just four to six hex digits, with at least one from 0 to 9, is taken for a code that lacks its `U+`, and stops the run. So Unicode's confusables.txt has to be converted first, and the digits `1111` are written `111U+0031`.

## Limits
### The table and the lists
- **A lookalike that isn't in your table isn't caught,** apart from case and styles such as full width. The sample table is only a start.
- **Most wrong formats can't be told from right ones.** A file in UTF-16 stops the run, but commas in a table, and `#` in a list of names, are ordinary characters. So `a, а` doesn't pair `a` with anything, and `paypal # staff` doesn't protect `paypal`.
- **An accented `a` to `f` straight after a code may be misread.** In normal form D its letter is read as a hex digit, so `U+1D41É` stands for other characters. Give the letter a code of its own.
- **The long `ſ` can be imitated by a change of case together with a lookalike.** The sample table makes it look like `f`, so beside the member `Meiſter`, `MEISTER` is refused, but `MElSTER` is accepted.

### Sequences
- **A second accent on a letter can hide a sequence,** which is only matched where its characters are adjacent in normal form D. The line `â ă` catches `Tuắn` for `Tuấn`, but not `Hặn` for `Hận`. List `ậ ặ` too, or pair the accents themselves.
- **A line that pairs a letter with a bare mark, or with a letter that has an iota below, may be missed next to other marks,** since normalization sorts it among them. Under `x U+0323` and `â ă`, `ặ` can join beside `âx`.
- **Sequences may overlap in too many ways to work out,** as in `aba bab`. The command then warns that lookalikes may be missed where they overlap, and goes on. That includes overlaps that only come of counting a split letter's looks as one.

### Direction
- **An existing name or a reserved word that doesn't run one way isn't protected against the same characters in another order.** Beside the member `1דן`, `דן1` is accepted.
- **Running one way doesn't fix the order of digits and punctuation.** A right-to-left name can be drawn alike in two orders, so `א1.$2` is accepted beside `א$2.1`. Arabic-Indic digits on either side of a separator change places in a left-to-right name too, which matters if your table pairs them with letters.
- **A right-to-left name can be typed backward.** If your table pairs Hebrew letters with Latin ones, an all-Hebrew name can be drawn like a Latin member or guarded name, and isn't matched with it.

### Guarded names
- **A short guarded name refuses many honest names.** `mod` refuses `modern`, `Commodore` and `tom.odell`.
- **Punctuation outside ASCII is only a separator if it looks like one in ASCII,** by its style or by your table. So `a·d·m·i·n` needs a line such as `. ·`.
- **One character that stands for several can hide a guarded name.** Without `--plain`, `admi№` and `⒜dmin` get past `admin`.
- **If a separator or a mark is part of a lookalike, adding another can hide the match.** Under `o ()`, `m()d` holds the guarded name `mod`, but `m.()d` doesn't.
- **A match ends before a final `ﾞ` or `´`, which is left over.** So with `ガード` guarded, `ﾀﾛｳｶﾞｰﾄﾞ` is offered `ﾀﾛｳﾞ`, and if `ガード` is an innocent word too, `ｶﾞｰﾄﾞ` is accepted.
- **The search is slower for some names and tables.** Names with accents or in other scripts take a few times as long as ASCII ones. A table that has nearly every letter in a sequence is much slower, and a crafted request that's nearly all marks or invisible characters can take a few tenths of a second by itself.

## How it works
Each name has three comparison forms, which src/forms.stet defines.
- Its *folded spelling* is what's left without case, styles and invisible characters.
- Its *fine skeleton* also gives each of the table's lookalikes one spelling.
- Its *coarse skeleton* is only compared if either name has a *split letter*. That's one whose cases the table gives different looks, as the sample does for Greek's nu (`N`, `v`). Here those looks count as one.

Each skeleton is worked out in two orders. In one, a free-standing accent such as `¸` is sorted among the marks of the letter before it, and in the other it's left in its place. Two names share a skeleton if they have an order in common.

Normalization, case folding, categories and character names come from Python (src/unicode_data.py), which runs in a sandbox. The decisions are made in Stet.

| To see | Start at |
|-|-|
| how a queue is decided | src/batch.stet and src/registry.stet |
| how a text becomes a skeleton | src/reducer.stet |
| how a table is put to use | src/lookalikes.stet and src/joiner.stet |
| how guarded names are found | src/guards.stet and src/readings.stet |
| how a verdict is worded | src/report.stet |
| the tests of the whole command | src/main.tests and src/command/ |

`stet prove` checks the proofs, and `stet test --scripts` runs the tests.

## What's proved
The proofs cover the decisions. They reach from the lines that were read to whether each verdict begins with "accepted" or "refused", and to the name that an accepted request is given. **What those decisions rest on is only tested:** working out skeletons, folded spellings, split letters and plain spellings, and the search for guarded names and innocent words. So is the rest of a refusal's text.

Two names are *alike* here if they share their folded spelling or a fine skeleton, or share a coarse skeleton where either has a split letter. A name is *taken* if it's like an existing name, a reserved word or a name accepted earlier in the batch.

### Verdicts
- Every existing name and reserved word that was read is protected, and all names are reduced by the one table.
- No two names that are accepted in a batch are alike, and none is like an existing name or a reserved word.
- A request is accepted just if it has 1 to 64 characters in normal form C, has no flaw, isn't taken, and the search reported no guarded name in it. With `--plain`, its plain spelling has to pass too.
- If a request or its plain spelling is taken, and isn't too long, the refusal is given a name that one of them is like.
- Names in visible ASCII that differ only in case are alike.
- Canonically equivalent spellings get the same verdict. This assumes that Python gives them one normal form, and that all that's worked out from a text comes out the same each time.
- Requests are described in order, each with its own verdict.

### Flaws
- A name in visible ASCII has no flaw. Any other has one just if, by Python's description and the rules in NOTES.md, it has an invisible or unknown character, has a stray, repeated or stacked accent, or doesn't run one way.
- Whatever Python says, an accepted name has no character outside ASCII that Unicode lists as ignorable.

### Guarded names
- Every request, plain spelling and alternative that isn't too long is searched, with the lists that were read.
- The rule that sifts the search's matches keeps only those that count, and keeps at least one if any counts. That a refusal prints them is only tested.

### Plain spellings
- With `--plain`, an accepted request is held and described under its plain spelling, with a `typed as` line just if that differs.
- Without `--plain`, no request is respelled.

### Alternatives
These hold because each alternative is checked against them before it's offered.
- Every alternative would be accepted straight after its refusal, or after the batch. So it keeps to the 64 characters.
- One refusal's alternatives are unlike each other.
- With `--plain`, every alternative is its own plain spelling.

## What's only tested
Many of these tests compare the whole command with a slow model (src/model.tests) on randomly drawn sites, with and without guarded names and `--plain`.

### Which names look alike
- The table's lookalikes get one skeleton, and other names don't. Overlapping sequences are compared with a simple search, and few tables get the warning about them.
- A newcomer can't get in by swapping lookalikes into a member's name, even with a change of case or a free-standing accent, within the limits above. This also tests that the split letters are found.
- The order of a table doesn't matter, and only its lines make ASCII letters look alike.
- A canonically equivalent spelling of any of the files leaves the output the same, word for word, apart from the limit on a letter after a code.

### The search for guarded names
- Both lists are loaded, every match and innocent word is found, and each match that counts is listed, in order. The model tries every run of characters, and the search's shortcuts are compared with the work that they save.
- No style of a mark hides a guarded name. This is tried for every character that has a mark in normal form KD.

### What's printed
- The options and the files are read as described, and every verdict is printed, in order.
- A refusal prints the right name, and points to the right characters at the right positions. A fault that only the plain spelling has is tested on examples.
- Alternatives are found, are built on the right name, lose no more characters than they have to, and are accepted when they're typed back in as printed.

### Unicode
- All of the Python, and the cache of its answers, is only tested. One thing is also checked on every call: Python's description of a text has to be of that text's characters, in order, or the program stops.
- Which characters are invisible, unknown or marks is compared with Stet's own Unicode data for every character. Plain spellings are compared with it for the first two planes.

### Speed
- With 1,000 guarded names and 1,000 innocent words, 10,000 requests of 64 ASCII characters take under 20 seconds.
- A request of a million characters is quickly refused.
