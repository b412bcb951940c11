"""The Python side of unicode_data.stet."""
import unicodedata

from stet import Character


def compose(text: str) -> str:
    return unicodedata.normalize("NFC", text)


def decompose(text: str) -> str:
    return unicodedata.normalize("NFD", text)


def describe(text: str) -> list[Character]:
    return [
        Character(char, unicodedata.category(char), unicodedata.name(char, None)) for char in text
    ]
