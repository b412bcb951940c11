# Lookalike Username Checker

Accepts or refuses new usernames by comparing their visual skeletons with existing ones. A refusal points to the characters that could fool a reader, and suggests free names.

## Running it
Building needs Python 3.11 or later and a C compiler. Keep the folder main.foreign beside the program.

```sh
stet build
tmp/main --table sample/lookalikes.txt --existing sample/existing.txt \
  --reserved sample/reserved.txt sample/requests.txt
```
```text
1: accepted Дмитрий
2: refused pаypal
  looks like the existing name paypal
  at 2, passes for a: U+0430 CYRILLIC SMALL LETTER A
  free: paypal2 paypal3 paypal4
3: refused adrnin
  looks like the reserved word admin
  at 3, passes for m: U+0072 LATIN SMALL LETTER R, U+006E LATIN SMALL LETTER N
  free: adrnin2 adrnin3 adrnin4
4: accepted Zoë
5: refused Zoë
  looks like the newly accepted name Zoë
  free: Zoë2 Zoë3 Zoë4
6: refused an<U+200B>na
  at 3, invisible character: U+200B ZERO WIDTH SPACE
  free: anna anna2 anna3
7: refused René<U+0301>
  at 5, repeated accent: U+0301 COMBINING ACUTE ACCENT
  free: René René2 René3
```

Files are UTF-8, with one name on each line, ending in LF or CR LF. With no file of requests, or `-`, it reads standard input. It changes no file, so add the accepted names to your existing ones before the next batch. It exits with 0 once every request has a verdict, and with 2 for a wrong or repeated option, a bad file or output that was lost.

Each line of the table lists two or more sequences that look alike, in any order, as in `m rn`. `U+0430` stands for a character, and `#` begins a comment. A hex digit straight after a code needs a code of its own, as in `U+2019U+0041`. An entry that's just four to six hex digits, with at least one from 0 to 9, is taken for a code that lacks its `U+`, and stops the run. So Unicode's confusables.txt has to be converted first, and the digits `1111` are written `111U+0031`. The sample table is only a start: apart from case and styles such as full width, **a lookalike that isn't in your table isn't caught.**

A NUL byte in the table or a list, as UTF-16 has, stops the run too. Other wrong formats can't be told from right ones: **commas in a table, and `#` in a list of names, are ordinary characters.** So `a, а` doesn't pair `a` with anything, and `paypal # staff` doesn't protect `paypal`.

A request may have up to 64 characters, while existing names and reserved words are protected at any length.

A request has to run one way, so `1דן`, which a page may draw like `דן1`, is refused. Existing names and reserved words needn't, but **one that breaks this rule isn't protected against the same characters in another order.** Beside the member `1דן`, `דן1` is accepted.

## Guarding the staff's names
A reserved word only blocks a whole name. A name in the optional list `--guarded` is refused inside longer ones too, even if it's broken up by separators or given accents, as in `a.d.m.i.n`, `ádmin` or `a´dmin`. The optional list `--innocent` has longer words that may hold one. Those have to be spelled as listed, apart from case and style.

```sh
printf 'site_adrnin\nBadminton_fan\n' | tmp/main --table sample/lookalikes.txt \
  --existing sample/existing.txt --reserved sample/reserved.txt \
  --guarded sample/guarded.txt --innocent sample/innocent.txt
```
```text
1: refused site_adrnin
  at 6 to 11, reads as the guarded name admin
  at 8, passes for m: U+0072 LATIN SMALL LETTER R, U+006E LATIN SMALL LETTER N
  free: site site2 site3
2: accepted Badminton_fan
```

**A short guarded name refuses many honest names.** `mod` refuses `modern`, `Commodore` and `tom.odell`.

The separators are ASCII's punctuation and symbols, unless they pass for a letter or a digit, and whatever looks like one. **Other punctuation only counts if your table says so,** so `a·d·m·i·n` needs a line such as `. ·`. A guarded name with nothing visible but separators and marks stops the run, with status 2. NOTES.md has the exact rules.

## Names that others can type
With `--plain`, a newcomer gets the *plain spelling* of their request, and alternatives are offered in it too. That replaces each character whose normal form KC is all ASCII, such as `ｔ`, `ﬁ` or `²`, with that form. Case is kept, and other characters stay as they are.

```sh
printf 'ｔａｒｏ\n𝐩aypal\n' | tmp/main --table sample/lookalikes.txt \
  --existing sample/existing.txt --reserved sample/reserved.txt --plain
```
```text
1: accepted taro
  typed as ｔａｒｏ
2: refused 𝐩aypal
  looks like the existing name paypal
  at 1, passes for p: U+1D429 MATHEMATICAL BOLD SMALL P
  free: paypal2 paypal3 paypal4
```

It's the name after `accepted` that goes in your existing names. **A request has to pass both as it's typed and in its plain spelling,** so 33 `ﬁ`s are too long, and `staﬃ` holds the guarded name `staff`.

## Other imitations that get in
- **Digits and punctuation in another order.** A right-to-left name can be drawn alike in two orders, so `א1.$2` is accepted beside `א$2.1`. Arabic-Indic digits on either side of a separator change places in a left-to-right name too, which matters if your table pairs them with letters.
- **A right-to-left name that's typed backward.** If your table pairs Hebrew letters with Latin ones, an all-Hebrew name can be drawn like a Latin member or guarded name, and isn't matched with it.
- **One character that stands for several.** Without `--plain`, `admi№` and `⒜dmin` get past the guarded name `admin`.
- **A separator or a mark that's part of a lookalike,** if another is added. Under `o ()`, `m()d` holds the guarded name `mod`, but `m.()d` doesn't.
- **A second accent on a letter.** The line `â ă` doesn't catch `Hặn` for `Hận`. Nor need a line that pairs a letter with a bare mark, or with a letter that has an iota below, hold next to other marks.
- **The long `ſ` with a change of case and a lookalike.** With the sample table, `MElSTER` is accepted beside `Meiſter`.
- **An accented `a` to `f` straight after a code in the table.** In normal form D its letter is read as a hex digit, so `U+1D41É` stands for other characters. Give the letter a code of its own.

## How it works
A name's skeleton is what's left once case, styles and invisible characters are folded away, and each lookalike is given one spelling. If the table gives a letter's cases different looks, as the sample does for Greek's nu (`N`, `v`), it *splits* that letter. Names that have one are also compared by a coarse skeleton, in which those looks count as one. Each skeleton is worked out in two orders, with a free-standing accent such as `¸` sorted among the marks of the letter before it, and left in its place. Two names share a skeleton if they have an order in common. The search for guarded names only reduces the stretches of a request that have a guarded name's outline (src/outlines.stet). Normalization, case folding, categories and character names come from Python (src/unicode_data.py), in a sandbox. The decisions are made in Stet: start at src/batch.stet, or at src/guards.stet for the guarded names.

## What's proved
The proofs cover the decisions: from the lines that were read, to whether each verdict begins with "accepted" or "refused", and the name that an accepted request is given. **What those decisions rest on is only tested:** working out skeletons, folded spellings, split letters and plain spellings, and the search for guarded names and innocent words. So is the rest of a refusal's text.

Two names are *alike* here if they share a skeleton, or have the same spelling once case and style are folded away, or share a coarse skeleton where either has a split letter. A name is *taken* if it's like an existing name, a reserved word or a name accepted earlier in the batch.

Verdicts:
- Every existing name and reserved word that was read is protected, and all names are reduced by the one table.
- No two names that are accepted in a batch are alike, and none is like an existing name or a reserved word.
- A request is accepted just if it has 1 to 64 characters in normal form C, has no flaw, isn't taken, and the search reported no guarded name in it. With `--plain`, its plain spelling has to pass too.
- If a request or its plain spelling is taken, and isn't too long, the refusal is given a name that one of them is like.
- Names in visible ASCII that differ only in case are alike.
- Canonically equivalent spellings get the same verdict. This assumes that Python gives them one normal form, and that all that's worked out from a text comes out the same each time.
- Requests are described in order, each with its own verdict.

Flaws:
- A name in visible ASCII has no flaw. Any other has one just if, by Python's description and the rules in NOTES.md, it has an invisible or unknown character, has a stray, repeated or stacked accent, or doesn't run one way.
- **Running one way doesn't fix the order of digits and punctuation** (see the limits above).
- Whatever Python says, an accepted name has no character outside ASCII that Unicode lists as ignorable.

Guarded names:
- Every request, plain spelling and alternative that isn't too long is searched, with the lists that were read.
- The rule that sifts the search's matches keeps only those that count, and keeps at least one if any counts. That a refusal prints them is only tested.

Plain spellings:
- With `--plain`, an accepted request is held and described under its plain spelling, with a `typed as` line just if that differs.
- Without `--plain`, no request is respelled.

Alternatives, each of which is checked against these rules before it's offered:
- Every alternative would be accepted straight after its refusal, or after the batch. So it keeps to the 64 characters.
- One refusal's alternatives are unlike each other.
- With `--plain`, every alternative is its own plain spelling.

## What's checked as it runs
- Python's description of a text has to be of that text's characters, in order, or the program stops.

## What's only tested
- That the table's lookalikes get one skeleton, and other names don't. The whole command is compared with a model (src/model.tests) on drawn tables, reserved words, existing names and queues. Overlapping sequences are compared with a plain search, and other tests count how many tables get the warning about overlaps.
- That no free-standing accent hides a swap of lookalikes, on drawn names with each such accent.
- That no style of a mark hides a guarded name, for every character that has a mark in normal form KD.
- That the guarded names and innocent words are loaded, that every match and innocent word is found, and that each match that counts is listed, in order. The command is compared with the model's search of every run, and the quick forms of runs (src/runs.stet) with those of whole names. On drawn names, the outlines pass over no run that could match.
- That 10,000 requests of 64 ASCII characters take under 20 seconds with 1,000 guarded names and 1,000 innocent words. Names with accents or in other scripts take a few times as long as ASCII ones. A table that has nearly every letter in a sequence is much slower, and a crafted request that's nearly all marks or invisible characters can take a few tenths of a second by itself.
- That plain spellings are right, which is compared with Stet's own Unicode data for each character of the first two planes. The command is compared with the model under `--plain` too. Where a refusal places a fault that only the plain spelling has is tested on examples.
- That a change of case together with lookalikes never gets a newcomer in, on drawn names. The long `ſ` is an exception (see NOTES.md). Finding the split letters is only tested too.
- That the order of a table doesn't matter, and that only its lines make ASCII letters look alike.
- All of the Python, and the cache of its answers. Which characters are invisible, unknown or marks is compared with Stet's own Unicode data, for every character.
- That a canonically equivalent spelling of the queue, the existing names, the reserved words, the guarded names, the innocent words or the table leaves the output the same, word for word. The limit above on a letter after a code is an exception.
- That a refusal prints the right name, and points to the right characters at the right positions.
- That any alternatives are found, what they're built on, and that they're accepted when they're typed back in as printed.
- That a request of a million characters is quickly refused, and that an alternative loses no more characters than it has to.
- Reading the options and the files, and that every verdict is printed, in order.
