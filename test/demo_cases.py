"""The demo's written-out cases. Each gives its own manual and options."""

import errno
import itertools
import os
import string
import subprocess
from pathlib import Path

from demo_runner import demo, expect, manual_path, run, run_tests, search

sample_path = "demo/manual.txt"
sample = Path(sample_path).read_text()
nut_near_limit = '(near 8 "axle nut" "torque limit")'
nothing = ["No passages match."]


def expect_lines(manual, query, lines, **options):
    expect(search(manual, query, **options), (0, "\n".join(lines) + "\n", ""), manual, query, options)


def expect_word(manual, query, word, **options):
    """The query has to find just this word, in the task "Wheel"."""
    expect_lines(manual, query, ["Wheel", f"  *{word}*"], **options)


def expect_refusal(manual, line, reason, **options):
    """The manual has to be refused at this line, for this reason, whatever the aircraft and the query."""
    for aircraft, query in itertools.product(["K100", "K200"], ["nut", "(near"]):
        result = search(manual, query, aircraft, **options)
        expect(result, (1, "", f"{manual_path}: line {line}: {reason}\n"), manual, aircraft, query)


def expect_usage(result, reason):
    status, output, errors = result
    expect((status, output, errors.partition("\nusage: search ")[0]), (2, "", reason))


# ---- Passages ----


def test_pages_of_passages():
    expect_lines(sample, nut_near_limit, page_size=2, lines=[
        "32-41-11 Main wheel installation",
        "  *axle* *nut* to the *torque* *limit*",
        "32-41-12 Nose wheel installation",
        "  *torque* *limit* for the nose *axle* *nut*",
        "-- next page --",
        "32-42-27 Brake installation (CHECK APPLICABILITY)",
        "  *axle* *nut* has a *torque* *limit*",
    ])


def test_each_aircraft_gets_only_its_own_figure():
    query = '(without 1 (order 12 "axle nut" "torque limit" nm) (any new nose))'
    expect_lines(sample, query, aircraft="K100", lines=[
        "32-41-11 Main wheel installation",
        "  *axle* *nut* to the *torque* *limit* of 400 *Nm.*",
    ])
    expect_lines(sample, "(any 400 rivet)", nothing)


def test_another_aircrafts_text_is_left_out():
    manual = (
        "= 32-41-11 Main wheel installation\n"
        "Install the axle nut.\n"
        "[K100] Tighten it to the torque limit of 400 Nm.\n"
        "[K200] Tighten it to the torque limit of 450 Nm.\n"
    )
    expect_lines(manual, nut_near_limit, [
        "32-41-11 Main wheel installation",
        "  *axle* *nut.* [...] Tighten it to the *torque* *limit*",
    ])

    manual = "= Wheel\nTorque\n[K100] 400\n[K300] 460\nlimit\n[K100] dry\nvalue\n"
    expect_lines(manual, '"torque limit value"', ["Wheel", "  *Torque* [...] *limit* [...] *value*"])


# ---- The manual's layout ----


def test_a_list_may_be_indented_or_have_commas():
    manual = "= Wheel\n  [K100] Torque 400\n[K200, K300] Torque 450\n"
    expect_lines(manual, "(near 2 torque (any 400 450))", ["Wheel", "  *Torque* *450*"])


def test_the_same_text_applies_however_the_file_is_laid_out():
    lines = ["= Wheel", "[K100_K300] Torque 400", "[K100_K200] Torque 450", "[K200_K300] Torque 460", "Torque",
             "= Brake", "[?_K100] 400 Torque 450"]
    layouts = itertools.product(["", "\ufeff"], ["", "  ", "\t"], [" ", "\t", ",", ", "], ["\n", "\r\n"])
    for byte_order_mark, indent, between, line_end in layouts:
        manual = byte_order_mark + "".join(indent + line.replace("_", between) + line_end for line in lines)
        expect_lines(manual, "(order 2 torque (any 400 450 460))", [
            "Wheel",
            "  *Torque* *450*",
            "Wheel",
            "  *Torque* *460*",
            "Brake (CHECK APPLICABILITY)",
            "  *Torque* *450*",
        ])


def test_other_spaces_are_plain_ones():
    for space in "\f\N{NO-BREAK SPACE}\N{EM SPACE}\N{ZERO WIDTH SPACE}":
        manual = f"= Wheel\nInstall the nut.\n{space}[K100] Torque 400\n{space}=\tBrake\nTorque limit 60\xa0Nm\n"
        expect_lines(manual, "400", nothing)
        expect_lines(manual, '(near 9 nut "torque limit")', nothing)
        expect_lines(manual, "60", ["Brake", "  *60*"])
        expect_word(manual, "400", "400", aircraft="K100")


def test_a_bad_list_is_refused():
    for line in ["[K200] [?] Torque 430", "[?] [K100] Torque 400", "[K100][K200] Torque 450"]:
        expect_refusal(f"= Wheel\n{line}\n", 2, "the list of aircraft is followed by another bracket")
    expect_refusal("= Wheel\n[K100 Torque 400\n", 2, "the list of aircraft isn't closed")
    expect_refusal("= Wheel\n[K100] = Brake\n", 2, "the list of aircraft is followed by a title")


def test_a_later_bracket_is_just_text():
    expect_word("= Wheel\n[K200] Torque 450 [see note]\n", "450", "450")


def test_a_question_mark_is_for_the_aircraft_that_arent_named():
    manual = "= Wheel\n[K100 ?] Torque 450\n"
    expect_lines(manual, "450", ["Wheel (CHECK APPLICABILITY)", "  *450*"])
    expect_word(manual, "450", "450", aircraft="K100")


def test_a_typeset_mark_in_an_aircrafts_name_is_a_plain_one():
    manual = "= Wheel\n[K–200] Torque 450\n"
    expect_word(manual, "450", "450", aircraft="K-200")
    expect_lines(manual, "450", nothing, aircraft="K200")


def test_a_formulas_line_is_a_title():
    expect_lines("= Wheel\nTorque\n  = 450 Nm\nLock the nut.\n", "(any 450 nut)", ["450 Nm", "  *nut.*"])


def test_an_empty_file_has_no_passages():
    expect_lines("", "nut", nothing)


def test_a_file_that_isnt_plain_text_is_refused():
    expect_refusal(sample.encode("utf-16"), 1, "the text isn't valid UTF-8", reach=9)
    for byte, reason in [
        (b"\0", "the text has a zero byte"),
        (b"\r", "the text has a carriage return that isn't at the line's end"),
        (b"\xa0", "the text isn't valid UTF-8"),
    ]:
        expect_refusal(b"= Wheel\nYou must%s not\nreuse the nut.\n" % byte, 2, reason, reach=9)


def test_a_line_may_end_with_a_carriage_return():
    manual = "= Wheel\r\nYou must not\r\nreuse the nut.\r\n"
    expect_lines(manual, "nut", ["Wheel", "  You must not reuse the *nut.*"], reach=9)


# ---- Words ----


def test_figures_keep_their_marks():
    manual = "= Wheel\nTighten to 4.5 Nm, use a 1/2 socket, leave .5 mm, then go to 45.\n"
    for query, word in [("45", "45."), ("4.5", "4.5"), ("1/2", "1/2"), (".5", ".5"), ("nm", "Nm,")]:
        expect_word(manual, query, word)
    expect_lines(manual, "(any 12 5)", nothing)


def test_figures_that_differ_only_in_their_marks_are_different_words():
    figures = ["12", ".12", "123", "1.23", "12.3", "1.2.3", "m12", "m.12", "1+/-2", '1"-2', "1±2"]
    for mark in string.punctuation:
        figures += [f"1{mark}2", f"1{mark}{mark}2", f"1{mark}.2.3"]

    # Punctuation around a figure makes no difference.
    for layout in ["{}", "{}.", "({}),", '-{}"']:
        manual = "= Wheel\n" + "".join(" and " + layout.format(figure) for figure in figures)
        for figure in figures:
            expect_word(manual, f"(any {figure})", layout.format(figure))
            expect_word(manual, f'"{figure},"', layout.format(figure))


def test_punctuation_inside_another_word_is_ignored():
    for mark in string.punctuation:
        manual = f"= Wheel\no{mark}ring 5{mark}mm\n"
        expect_word(manual, "oring", f"o{mark}ring")
        expect_word(manual, "5mm", f"5{mark}mm")


def test_typeset_marks_are_plain_ones():
    manual = "= Wheel\nThe “nose” axle nut is 210 Nm…\nThe pilot’s “torque limit” is 10–12.\n"
    expect_lines(manual, '(without 2 "axle nut" nose)', nothing)
    expect_word(manual, '"torque limit"', "“torque* *limit”")
    expect_word(manual, "“torque limit”", "“torque* *limit”")
    expect_word(manual, "pilot's", "pilot’s")
    expect_word(manual, "nm", "Nm…")
    expect_word(manual, "10-12", "10–12.")
    expect_lines(manual, "1012", nothing)


# ---- Excerpts ----

wheel_and_brake = """\
= 32-41-11 Main wheel installation
Clean the threads. Install the axle nut.
[K100] Tighten it to the torque limit of 400 Nm.
[K200] Tighten it to the torque limit of max. 450 Nm. Lock it.
= 32-42-27 Brake installation
The axle nut has a torque limit of
[?] 430 Nm.
[?] 440 Nm.
Lock it with a new cotter pin.
"""


def test_the_samples_excerpts():
    expect_lines(sample, nut_near_limit, reach=4, lines=[
        "32-41-11 Main wheel installation",
        "  Tighten the *axle* *nut* to the *torque* *limit* of 450 Nm.",
        "32-41-12 Nose wheel installation",
        "  The *torque* *limit* for the nose *axle* *nut* is 210 Nm.",
        "32-42-27 Brake installation (CHECK APPLICABILITY)",
        "  ... [? bulletin 17, a new *axle* *nut* has a *torque* *limit* of 430 Nm. ?]",
    ])


def test_excerpts_show_what_is_left_out_uncertain_or_cut():
    expect_lines(wheel_and_brake, nut_near_limit, reach=7, lines=[
        "32-41-11 Main wheel installation",
        "  Install the *axle* *nut.* [...] Tighten it to the *torque* *limit* of max. 450 Nm.",
        "32-42-27 Brake installation (CHECK APPLICABILITY)",
        "  The *axle* *nut* has a *torque* *limit* of [? 430 Nm. ?] [? 440 Nm. ?] Lock it ...",
    ])


def test_pages_of_excerpts():
    expect_lines(wheel_and_brake, "(any 450 lock)", reach=1, page_size=2, lines=[
        "32-41-11 Main wheel installation",
        "  ... max. *450* Nm.",
        "32-41-11 Main wheel installation",
        "  *Lock* it.",
        "-- next page --",
        "32-42-27 Brake installation (CHECK APPLICABILITY)",
        "  ... [? Nm. ?] *Lock* it ...",
    ])


def test_an_unknown_word_isnt_taken_for_the_sentence_mark():
    expect_lines(wheel_and_brake, "(any rivet . -2)", nothing, reach=1)


def test_where_a_sentence_ends():
    def expect_excerpt(text, excerpt, flag=""):
        expect_lines(f"= Wheel\n{text}\n", "nut", ["Wheel" + flag, "  " + excerpt], reach=2**63 - 1)

    for stop in ".!?":
        expect_excerpt(f"Stop{stop} A nut{stop} Zero it", f"A *nut{stop}*")
        expect_excerpt(f"Stop{stop} \t\r\na nut{stop}\nzero it", f"a *nut{stop}*")
        expect_excerpt(f"Stop{stop} a nut{stop} 4 Nm{stop} (Zero{stop} Élan{stop} @ it",
                       f"Stop{stop} a *nut{stop}* 4 Nm{stop} (Zero{stop} Élan{stop} @ it")
    expect_excerpt("Stop: A nut.)\nZero; It", "Stop: A *nut.)* Zero; It")
    expect_excerpt("A nut\n[?] dry\n[K100] wet.\n[?] oiled\n[K100] old", "A *nut* [? dry ?] [...] [? oiled ?]",
                   " (CHECK APPLICABILITY)")


# ---- Limits that README.md warns of ----


def test_a_steps_number_can_end_a_sentence():
    expect_lines("= Wheel\nDo not:\n1. Reuse the nut.\n", "nut", ["Wheel", "  Reuse the *nut.*"], reach=9)


def test_a_later_bracket_can_close_a_list():
    expect_lines("= Wheel\n[K200 Torque 450 [see note]\n", "450", nothing)


def test_a_slash_joins_words_and_a_dash_breaks_a_phrase():
    expect_lines("= Wheel\nnut/bolt\n", "nut", nothing)
    expect_lines("= Wheel\ntorque - limit\n", '"torque limit"', nothing)


def test_two_inch_marks_make_a_phrase():
    expect_lines('= Wheel\nUse a 1/2" socket and a 3/8" drive.\n', '(order 9 1/2" socket 3/8" drive)', nothing)


def test_a_count_may_be_taken_from_the_front_of_a_word():
    manual = "= Wheel\nUse a 10mm socket.\n= Brake\nLeave 3 mm under the socket.\n"
    expect_lines(manual, "(near 10mm socket)", ["Brake", "  *mm* under the *socket.*"])


# ---- Errors ----


def test_the_librarys_problems_are_reported():
    expect(search(sample, "(near 0 axle nut)"), (1, "", "the query has a max_words that's less than 1\n"))
    expect(search(wheel_and_brake, "nut", reach=-1), (1, "", "the reach is negative\n"))


def test_a_missing_manual_is_reported():
    path = manual_path.with_name("missing.txt")
    expect(run(path, "K200", "nut"), (1, "", f"{path}: {os.strerror(errno.ENOENT)}\n"))


def test_a_bad_query_is_refused():
    expect_usage(search(sample, "(near 5 nut"), "expected a word")
    expect_usage(search(sample, "nut bolt"), "unexpected text after the query")


def test_a_figure_isnt_split_into_a_count_and_a_word():
    expect_usage(search(sample, "(near 4.5 mm)"), "expected a number")


def test_bad_arguments_for_excerpts():
    good = [sample_path, "K200", "nut"]
    for arguments in [[], good, ["7x", *good]]:
        expect_usage(run("--excerpts", *arguments), "expected a number")
    for arguments in [["7"], ["7", *good, "1", "1"]]:
        expect_usage(run("--excerpts", *arguments), "expected three or four arguments")


def test_a_failed_write_is_reported():
    done = subprocess.run([demo, sample_path, "K200", "nut"], stderr=subprocess.PIPE, preexec_fn=lambda: os.close(1))
    expect((done.returncode, done.stderr), (1, b"couldn't write the passages\n"))


run_tests(globals())
