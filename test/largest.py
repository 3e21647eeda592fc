#!/usr/bin/env python3
"""Runs the largest documents through the built server, and checks that they outlast a kill."""
import os
import random
from concurrent.futures import ThreadPoolExecutor

from serving import PARAGRAPHS, call, prose, publish_text, sign_in, start

LINKS = int(os.environ.get("LINKS", 300))  # slow/most-links.sh raises this to the quota.
LONGEST_CODE = "M" * 16


def publish(code, paragraphs, label, first_number=1):
    text = "\n".join(f"{first_number + at} {words}" for at, words in enumerate(paragraphs))
    return publish_text(code, text, label)


def add_link(n):
    """The first links chain the requirements together, and the rest alternate designs and tests."""
    chain = min(LINKS // 3, PARAGRAPHS - 1)
    if n < chain:
        path = f"CRS-{n + 1}/links/requirement/CRS-{n + 2}"
    else:
        path = f"CRS-{n % chain + 1}/links/{'test' if n % 2 else 'design'}/item-{n}"
        if n % 2:
            call("POST", f"/tests/item-{n}/results", {"outcome": "passed", "baseline": 1}, 201)
    call("PUT", f"/requirements/{path}", {"baseline": 1}, 201)


def check_real_revisions():
    paragraphs = prose()
    counts, _ = publish("CRS", paragraphs, "the first edition")
    assert counts["added"] == PARAGRAPHS
    with ThreadPoolExecutor(16) as pool:
        list(pool.map(add_link, range(LINKS)))

    random.Random(2).shuffle(paragraphs)
    counts, work = publish("CRS", paragraphs, "shuffled and renumbered", first_number=20_000)
    assert counts["layout"] == PARAGRAPHS and work["reviews"] == work["tests"] == []

    changed = [words.replace("50 ms", "40 ms").replace("shall", "must") for words in paragraphs]
    counts, work = publish("CRS", changed, "with every limit changed")
    assert counts["content"] == PARAGRAPHS
    assert len(work["reviews"]) + len(work["tests"]) == LINKS


def check_hard_documents():
    """Every paragraph resembles every other, which is the most work for the matcher."""
    shared = " ".join(a + b for a in "bcdfghjklm" for b in "aeiouywxzq")
    publish("HARD", [f"It {shared} {n}." for n in range(PARAGRAPHS)], "near twins")
    counts, _ = publish("HARD", [f"Not {shared} {n}." for n in range(PARAGRAPHS)], "all changed")
    assert counts["content"] == PARAGRAPHS

    publish("HARD", ["It " + "a," * 2_090_000], "one paragraph of the most tokens")
    publish("HARD", ["It " + "see 1.1," * 520_000], "one paragraph of references")
    publish("HARD", ["It " + "EGT (1.1.1) in " * 270_000], "one paragraph of bare references")
    call("POST", "/documents/HARD/imports", "1 " + "A" * (4 << 20), 413)


def check_long_titles():
    """Most of the document is 15 nested titles of figures, and the other paragraphs are under them."""
    under = PARAGRAPHS - 15
    for last in [1, 2]:
        lines = [f"1{'.1' * depth} At {'7 V, ' * 40_000}{last if depth == 0 else 1}." for depth in range(15)]
        lines += [f"1{'.1' * 14}.{n + 1} It shall log fault {n}." for n in range(under)]
        counts, _ = publish_text("DEEP", "\n".join(lines), "long titles")
    assert counts["content"] == PARAGRAPHS

    lines = "1 It shall not exceed:" + "\n\n5 Volts or:" * 320_000
    counts, _ = publish_text("DEEP", lines, "one paragraph whose lines begin with quantities")
    assert counts["added"] == 1


def check_tables():
    """Every chapter gets a new number, and so do all the tables."""
    for n in [1, 2]:
        text = f"{n}.1 It shall meet Tables " + f"{n}.1, " * 400_000 + f"and Fig. {n}-1 in A " * 120_000
        counts, _ = publish_text("TABLES", text, "one paragraph of tables")
    assert counts["layout"] == 1

    chapters = list(enumerate(prose()[: PARAGRAPHS // 3]))
    for _ in range(2):
        random.Random(3).shuffle(chapters)
        text = "".join(
            f"{n} Part-{name}\n{n}.1 It shall meet {f'Table {n}-1, ' * 55}too.\n{n}.2 {words}\n"
            for n, (name, words) in enumerate(chapters, 1)
        )
        counts, _ = publish_text("TABLES", text, "twins that cite their own chapters' tables")
    assert counts["layout"] + counts["unchanged"] == 2 * len(chapters)


def check_citing():
    """Each paragraph cites many things, and half of the paragraphs change."""
    def document(limit):
        cited = ", ".join(f"Table {n}, section 1.{n}" for n in range(1, 15))
        return "\n".join(
            f"1.{n} It shall hold {limit if n % 2 else 5} psi in case {n}, as in {cited}."
            for n in range(1, PARAGRAPHS + 1)
        )

    publish_text("CITING", document(5), "paragraphs that cite many others")
    draft = call("POST", "/documents/CITING/imports", document(6), 201, "upload half of them changed")
    matches = call("GET", f"/imports/{draft['id']}", label="  preview")["matches"]
    assert [len(it["changed_references"]) for it in matches] == [0, 21] * (PARAGRAPHS // 2)

    tables = "Tables " + ", ".join(f"{n}(a)" for n in range(170_000))
    publish_text("CITING", f"1 Meet {tables}.\n2 Hold 5 psi in {tables}.", "two paragraphs of tables")
    draft = call("POST", "/documents/CITING/imports", f"1 Meet {tables}.", 201, "upload one of them")
    matches = call("GET", f"/imports/{draft['id']}", label="  preview")["matches"]
    assert len(matches[0]["changed_references"]) == 170_000


def check_retitling():
    """Every title of a deep outline is reworded, above twin headings whose limits all shift."""
    def document(word, shift):
        lines = [f"1{'.1' * depth} {'X Y ' * 25}{word}" for depth in range(14)]
        for n in range(1, pumps + 1):
            number = f"1{'.1' * 13}.{n}"
            lines += [f"{number} Part-{n} {word}", f"{number}.1 Pump", f"{number}.1.1 Hold {n + shift} psi."]
        return "\n".join(lines)

    pumps = (PARAGRAPHS - 14) // 3
    publish_text("RETITLED", document("valid", 0), "twin headings")
    counts, _ = publish_text("RETITLED", document("invalid", 1), "all reworded above them")
    assert counts["content"] == pumps


def check_judging():
    """A long front text changes, and so does every heading of the deepest outline."""
    def document(unit, last):
        front = f"All pressures are in {unit}. " * 120_000
        lines = [f"1{'.1' * depth} {'X, ' * 37}{last}" for depth in range(17)]
        for n in range(1, requirements + 1):
            lines += [f"1{'.1' * 16}.{n} Part-{n} {last}", f"1{'.1' * 16}.{n}.1 It shall log fault {n}."]
        return "\n".join([front] + lines)

    requirements = (PARAGRAPHS - 17) // 2
    publish_text("JUDGED", document("psi", "valid"), "front text and deep headings")
    text = document("kPa", "invalid")
    draft = call("POST", "/documents/JUDGED/imports", text, 201, "upload them all renamed")
    preview = call("GET", f"/imports/{draft['id']}", label="  preview")
    assert len(preview["to_judge"]) == requirements and "kPa" in preview["front_text"]["after"]


def check_marks():
    """Every requirement of the largest document is marked, with the longest identifiers."""
    text = "\n".join(f"{at + 1} {words}" for at, words in enumerate(prose()))
    publish_text(LONGEST_CODE, text, "a document to mark")
    path = f"/imports/{call('POST', f'/documents/{LONGEST_CODE}/imports', text, 201)['id']}"
    ids = [f"{LONGEST_CODE}-{n + 1}" for n in range(PARAGRAPHS)]
    call("PUT", f"{path}/marks", {"version": 1, "requirements": ids}, label="mark it all")
    assert call("GET", path, label="  preview")["counts"]["content"] == PARAGRAPHS
    call("POST", f"{path}/commit", {"version": 2}, label="  commit")


server = start()
try:
    sign_in()
    for code in ["CRS", "HARD", "DEEP", "TABLES", "CITING", "RETITLED", "JUDGED", LONGEST_CODE]:
        call("POST", "/documents", {"code": code, "title": code}, 201)
    check_real_revisions()
    check_hard_documents()
    check_long_titles()
    check_tables()
    check_citing()
    check_retitling()
    check_judging()
    check_marks()

    server.kill()
    server.wait()
    server = start()
    listed = call("GET", "/documents/CRS/requirements", label="list the requirements")["requirements"]
    assert len(listed) == PARAGRAPHS and all("40 ms" in it["text"] for it in listed)
    work = call("GET", "/worklist", label="list the work")
    assert len(work["reviews"]) + len(work["tests"]) == LINKS
    server.terminate()
    assert server.wait(20) == 0
finally:
    server.kill()
