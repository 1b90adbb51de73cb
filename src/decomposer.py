"""The Python side of decomposer.stet."""
import unicodedata


def decompose(letters: list[str]) -> list[str]:
    return [unicodedata.normalize("NFKD", letter) for letter in letters]
