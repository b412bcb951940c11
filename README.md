# Lookalike Username Checker

Accepts or refuses new usernames by comparing their visual skeletons with existing ones. A refusal points to the characters that could fool a reader, and suggests free names.

## Running it
Building needs Python 3.11 or later and a C compiler. Keep the folder main.foreign beside the program.

```sh
stet build
tmp/main --table sample/lookalikes.txt --existing sample/existing.txt \
  --reserved sample/reserved.txt sample/requests.txt
```
```text
1: accepted Дмитрий
2: refused pаypal
  looks like the existing name paypal
  at 2, passes for a: U+0430 CYRILLIC SMALL LETTER A
  free: paypal2 paypal3 paypal4
3: refused adrnin
  looks like the reserved word admin
  at 3, passes for m: U+0072 LATIN SMALL LETTER R, U+006E LATIN SMALL LETTER N
  free: adrnin2 adrnin3 adrnin4
4: accepted Zoë
5: refused Zoë
  looks like the newly accepted name Zoë
  free: Zoë2 Zoë3 Zoë4
6: refused an<U+200B>na
  at 3, invisible character: U+200B ZERO WIDTH SPACE
  free: anna anna2 anna3
7: refused René<U+0301>
  at 5, repeated accent: U+0301 COMBINING ACUTE ACCENT
  free: René René2 René3
```

Files are UTF-8, with one name on each line. With no file of requests, or `-`, it reads standard input. It changes no file, so add the accepted names to your existing ones before the next batch. It exits with 0 once every request has a verdict, and with 2 for a wrong option, a bad file or output that was lost.

Each line of the table lists two or more sequences that look alike, in any order, as in `m rn`. `U+0430` stands for a character, and `#` begins a comment. The sample table is only a start: apart from case and styles such as full width, **a lookalike that isn't in your table isn't caught.**

## How it works
A name's skeleton is what's left once case, styles and invisible characters are folded away, and each lookalike is given one spelling. Normalization, case folding, categories and character names come from Python (src/unicode_data.py), in a sandbox. The decisions are made in Stet: start at src/batch.stet.

## What's proved
These hold for whatever skeletons and flaws were found:
- No two names that are accepted in a batch share a skeleton, and none shares one with an existing name or reserved word that was loaded.
- No accepted name is empty, or has a flaw that was found.
- A request is only refused if it's empty, is flawed, or shares its skeleton or its folded spelling with a loaded name or one accepted earlier.
- Every alternative would be accepted straight after the batch, and is like no name that was loaded or accepted. The search makes sure of that by judging each one before it's offered.

## What's only tested
- Finding the skeletons, the invisible characters and the stacked accents, and all of the Python.
- That canonically equivalent spellings get the same verdict, word for word.
- That any alternatives are found, and that they're accepted when they're typed back in as printed.
- Reading the files, choosing which characters to point to, and printing.
