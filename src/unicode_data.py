"""The Python side of unicode_data.stet."""
import unicodedata

from stet import Character, Mark


def compose(text: str) -> str:
    return unicodedata.normalize("NFC", text)


def decompose(text: str) -> str:
    return unicodedata.normalize("NFD", text)


def simplify(char: str) -> str:
    compatible = unicodedata.normalize("NFKD", char)
    return compatible if compatible != char else decompose(char.casefold())


def marks_in(char: str) -> list[Mark]:
    return [
        Mark(part, unicodedata.name(part).startswith("COMBINING "))
        for part in decompose(char)
        if unicodedata.category(part) in ("Mn", "Me")
    ]


def describe(text: str) -> list[Character]:
    return [
        Character(char, unicodedata.category(char), unicodedata.name(char, None), marks_in(char))
        for char in text
    ]
