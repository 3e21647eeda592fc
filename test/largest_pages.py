#!/usr/bin/env python3
"""Runs the largest paged documents through the built server, and checks that they outlast a kill."""
from serving import PARAGRAPHS, call, prose, publish_text, sign_in, start


def publish_pages(sheets, label):
    return publish_text("PAGED", "\f".join(sheets), label, "?form=pages")[0]


def check_paged_revision():
    """Half of the paragraphs are in an appendix, whose letter changes along with all the pages."""
    def sheets(letter, size):
        half = [words.split() for words in prose()[:PARAGRAPHS // 2 - 1]]
        found = ["Cover\n15 January 2027", f"Contents\n1 Fuel ..... {size}"]
        for title, chapter in [("1 Fuel", "1"), (f"Appendix {letter} - Oil", letter)]:
            lines = [title]
            for n, words in enumerate(half):
                lines.append(f"{chapter}.{n + 1} {' '.join(words[:46])}")
                lines += [f"as in section {letter}.{n + 1} within", "50 ms."]
            found += ["\n".join(lines[at:at + size]) for at in range(0, len(lines), size)]
        return [f"ECS {letter}\n{text}\nPage {at + 1} of {len(found)}" for at, text in enumerate(found)]

    assert publish_pages(sheets("A", 50), "in pages")["added"] == PARAGRAPHS - 2
    assert publish_pages(sheets("B", 2), "in other pages")["layout"] == PARAGRAPHS - 2


def check_hard_pages():
    """The most pages, running lines, numbers in a running line, and lines that are set aside."""
    publish_pages(["1 Run."] + ["a", "b", "c"] * 690_000, "the most pages")
    publish_pages(["1 Run."] + ["a"] * 2_090_000, "the most pages with a header")
    publish_pages(["1 Run."] + [str(n) for n in range(600_000)], "the most page numbers")
    deep = "\n".join(str(n) for n in range(150_000))
    publish_pages([deep] * 3 + ["1 Run" + " 7" * 600_000], "the most running lines, beside a long one")
    publish_pages(["1 Run."] + ["7 " * 400_000 + str(n) for n in range(5)], "the most numbers in a header")
    publish_pages(["a\n" * 2_090_000, "1 Run."], "the most front lines")
    publish_pages(["Contents\n1 Run\t2\n" + "\t2\n" * 1_390_000, "1 Run."], "the most entries")
    publish_pages(["Annex A It " + "see Annex A, A.1," * 240_000], "the most lettered references")


server = start()
try:
    sign_in()
    call("POST", "/documents", {"code": "PAGED", "title": "PAGED"}, 201)
    check_paged_revision()
    check_hard_pages()

    server.kill()
    server.wait()
    server = start()
    imports = call("GET", "/documents/PAGED/imports")["imports"]
    [headed] = [it["id"] for it in imports if it["baseline"] == 4]
    [header] = call("GET", f"/imports/{headed}", label="preview the most pages again")["set_aside"]
    assert header["lines"] == list(range(2, 2_090_002))
finally:
    server.kill()
