"""Checks that the demo reads a manual as README.md says."""

import itertools
import random
import re
import unicodedata

import demo_runner
from demo_runner import expect, run_tests

rng = random.Random(1)

characters = [chr(code) for code in range(0x80, 0x110000) if not 0xD800 <= code <= 0xDFFF]
zero_width_spaces = [
    unicodedata.lookup(name)
    for name in ["ZERO WIDTH SPACE", "ZERO WIDTH NO-BREAK SPACE", "WORD JOINER", "MONGOLIAN VOWEL SEPARATOR"]
]
spaces = [" ", "\t", "\v", "\f"] + [c for c in characters if c.isspace()] + zero_width_spaces
space_pattern = re.compile("|".join(spaces))


def search(manual, query, aircraft="K200", reach=None):
    return demo_runner.search(manual, query, aircraft, reach, page_size=999999)


def printed(words):
    """Returns what a search gives if it finds just these words, each with its heading."""
    return 0, "".join(f"{heading}\n  *{word}*\n" for heading, word in words) or "No passages match.\n", ""


# ---- A plain reader ----


class Refused(Exception):
    """It holds the number of the first bad line."""


def read(manual, aircraft):
    """Returns each word that the aircraft can find, with its task's title and any flag."""
    title, found = None, []
    for number, raw in enumerate(manual.split(b"\n"), 1):
        try:
            line = raw.removesuffix(b"\r").decode()
        except UnicodeDecodeError:
            raise Refused(number)
        if "\0" in line or "\r" in line:
            raise Refused(number)

        line = space_pattern.sub(" ", line).lstrip(" ")
        if line.startswith("= "):
            title = line[2:]
            continue

        names = [aircraft]
        if line.startswith("["):
            listed = re.fullmatch(r"\[(.*?)\] *(.*)", line)
            if not listed or listed[2].startswith(("[", "= ")):
                raise Refused(number)
            names, line = re.split("[ ,]", listed[1]), listed[2]
        if title is not None and (aircraft in names or "?" in names):
            flag = "" if aircraft in names else " (CHECK APPLICABILITY)"
            found += [(title + flag, word) for word in line.split(" ") if word]
    return found


def expect_read(manual):
    """A search for all of the manual's words has to give just those that apply, or else a refusal."""
    for aircraft in ["K100", "K200"]:
        try:
            words = read(manual, aircraft)
        except Refused as refusal:
            status, output, errors = search(manual, "nut", aircraft)
            lines = re.findall(r": line (\d+): \w", errors)
            expect((status, output, lines), (1, "", [str(refusal)]), manual, aircraft)
            continue

        query = "(any nut 400 " + " ".join(word for _, word in words) + ")"
        expect(search(manual, query, aircraft), printed(words), manual, aircraft)


def random_manual():
    starts = ["", "", "= ", "[K100] ", "[K200]", "[?] ", "[K100 ?] ", "[ K300, K200 ] ", "[CAUTION] ", "[k200] "]
    lines = [" " * rng.randrange(3) + rng.choice(starts) + rng.choice(["nut", "nut 400 ", "400  [K100] nut"])
             for _ in range(6)]
    lines.insert(rng.randrange(2), "= Main wheel")
    line_end = rng.choice(["\n", "\r\n"])
    return line_end.join(lines) + rng.choice(["", line_end])


def expect_alike(query, alike, shown=lambda character: f"*1{character}2*"):
    """Of all the characters outside ASCII, just these between a 1 and a 2 have to match the query."""
    manual = "= Wheel\n" + "\n".join(f"1{character}2" for character in characters)
    expected = "".join(f"Wheel\n  {shown(character)}\n" for character in sorted(alike) if not character.isascii())
    expect(search(manual.encode(), query), (0, expected, ""), query)


# ---- Spaces ----


def test_any_space_in_a_manual():
    for _ in range(300):
        expect_read(re.sub(" ", lambda _: rng.choice(spaces), random_manual()).encode())


def test_any_space_in_a_query():
    manual = b"= Wheel\nThe axle nut has a torque limit"
    query = ' (without 1 (near 9 (any " axle nut " bolt ) (order 2 torque limit) ) nose ) '
    for space in spaces:
        result = search(manual, query.replace(" ", space))
        expect(result, (0, "Wheel\n  *axle* *nut* has a *torque* *limit*\n", ""), space)


def test_nothing_else_is_a_space():
    expect_alike('"1 2"', spaces, lambda _: "*1* *2*")


# ---- Lists of aircraft ----

line_pieces = ["[", "]", "K200", "?", "=", " "]


def test_every_short_line():
    for pieces in itertools.product(line_pieces, repeat=3):
        for start in ["", "[K100]", "[?"]:
            expect_read(f"= Wheel\nnut\n{start}{''.join(pieces)} 400\nnut]".encode())


def test_odd_lines_anywhere():
    for _ in range(300):
        lines = random_manual().split("\n")
        for _ in range(2):
            pieces = rng.choices(line_pieces + ["[K100]", "= ", rng.choice(spaces)], k=rng.randrange(6))
            lines.insert(rng.randrange(len(lines) + 1), "".join(pieces))
        expect_read("\n".join(lines).encode())


# ---- Typeset punctuation ----

typeset_forms = {
    '"': "“”„‟«»",
    "'": "‘’‚‛‹›\N{MODIFIER LETTER APOSTROPHE}",
    "-": "\N{SOFT HYPHEN}\N{HYPHEN}\N{NON-BREAKING HYPHEN}\N{FIGURE DASH}\N{EN DASH}\N{EM DASH}"
    "\N{HORIZONTAL BAR}\N{MINUS SIGN}",
    "...": "…",
}
to_plain = str.maketrans({form: plain for plain, forms in typeset_forms.items() for form in forms})


def typeset(text):
    return re.sub(r"""["'-]|\.\.\.""", lambda mark: rng.choice([mark[0], *typeset_forms[mark[0]]]), text)


def test_typeset_text_gives_what_plain_text_does():
    def random_word():
        return "".join(rng.choices(["a", "B", "1", "2", ".", *typeset_forms], k=rng.randint(1, 3)))

    for _ in range(400):
        words = [random_word() for _ in range(12)]
        manual = "= Pilot's seat\n" + "".join(word + rng.choice([" ", " ", "\n", "\n[K-2] "]) for word in words)
        first, second = (word.replace('"', "'") for word in rng.sample(words, 2))
        query = rng.choice([rng.choice(words), f'(without 2 "{first}" {second})', f"(near 9 {first} {second})"])
        plain = search(manual.encode(), query, "K-2", reach=3)

        manual, query, aircraft = typeset(manual), typeset(query), typeset("K-2")
        status, output, errors = search(manual.encode(), query, aircraft, reach=3)
        expect((status, output.translate(to_plain), errors), plain, manual, query, aircraft)


def test_typeset_text_is_printed_as_written():
    marks = "".join(typeset_forms.values())
    expect(search(f"= {marks}\nnut{marks}".encode(), "nut"), printed([(marks, f"nut{marks}")]), marks)


def test_nothing_else_is_punctuation():
    for plain, forms in typeset_forms.items():
        expect_alike(f"(any 12 1{plain}2)", forms)


# ---- Bytes ----


def test_every_byte_in_a_line():
    for byte in set(range(256)) - set(b'"()'):  # A query can't name a word that has one of those.
        expect_read(b"= Wheel\nYou must%c not\nreuse the nut" % byte)


def test_the_edges_of_utf8():
    for first in b"\xc0\xc1\xc2\xdf\xe0\xe1\xed\xee\xef\xf0\xf1\xf4\xf5\xf8":
        for second in b"\x7f\x80\x8f\x90\x9f\xa0\xbf\xc0":
            for rest in [b"", b"\x80", b"\xbf\xbf", b"\x80\x80\x80"]:
                expect_read(b"= Wheel\nnut " + bytes([first, second]) + rest)


def test_damage_anywhere():
    for _ in range(400):
        manual = bytearray(random_manual().encode())
        for _ in range(rng.randint(1, 2)):
            at = rng.randrange(len(manual) + 1)
            manual[at:at] = rng.choice([b"\0", b"\r", b"\r\n", b"\n", b"\xa0", b"\xe2\x80", "é".encode(), b"["])
        expect_read(bytes(manual))


def test_other_encodings():
    for encoding in ["utf-8-sig", "utf-16", "utf-16-le", "utf-16-be", "utf-32", "latin-1"]:
        expect_read("= Wheel\nÉcrou nut\n".encode(encoding))


run_tests(globals())
