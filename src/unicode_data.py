"""The Python side of unicode_data.stet."""
import re
import unicodedata

from stet import Character, Mark

# Longer text is put in order before unicodedata sees it.
MAX_DIRECT_LENGTH = 100


def presorted(text: str) -> str:
    """Returns an equivalent text that's quick to normalize.

    unicodedata sorts marks in quadratic time, so one huge stack of accents could stall the queue.
    """
    if len(text) <= MAX_DIRECT_LENGTH:
        return text

    parts = text.translate({ord(char): unicodedata.normalize("NFD", char) for char in set(text)})

    # A stack of fewer than 30 marks is left to unicodedata.
    pieces, done = [], 0
    for stack in re.finditer(rb"[^\x00]{30,}", combining_classes(parts)):
        start, end = stack.span()
        pieces += [parts[done:start], "".join(sorted(parts[start:end], key=unicodedata.combining))]
        done = end

    return "".join(pieces) + parts[done:]


def compose(text: str) -> str:
    return unicodedata.normalize("NFC", presorted(text))


def decompose(text: str) -> str:
    return unicodedata.normalize("NFD", presorted(text))


def compatibility_forms(text: str) -> list[str]:
    return [unicodedata.normalize("NFKC", char) for char in text]


def is_styled(char: str) -> bool:
    return unicodedata.normalize("NFKD", char) != char


def simpler(char: str) -> str:
    return unicodedata.normalize("NFKD", char) if is_styled(char) else decompose(char.casefold())


def simplify(text: str) -> list[str]:
    return [simpler(char) for char in text]


def other_cases(char: str) -> list[str]:
    unstyled = unicodedata.normalize("NFKD", char)

    # `upper` never leads to the capital sharp s.
    forms = {unstyled.upper(), unstyled.casefold(), "\u1e9e"} - {unstyled}
    return sorted(form for form in forms if form.casefold() == unstyled.casefold())


def categories(text: str) -> list[str]:
    return [unicodedata.category(char) for char in text]


def combining_classes(text: str) -> bytes:
    return bytes(map(unicodedata.combining, text))


def marks_in(char: str) -> list[Mark]:
    return [
        Mark(part, unicodedata.name(part).startswith("COMBINING "))
        for part in decompose(char)
        if unicodedata.category(part) in ("Mn", "Me")
    ]


def describe(text: str) -> list[Character]:
    return [
        Character(
            char,
            unicodedata.category(char),
            unicodedata.bidirectional(char),
            unicodedata.name(char, None),
            marks_in(char),
        )
        for char in text
    ]
