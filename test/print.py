#!/usr/bin/env python3
"""Prints the built program's cards from Chromium on letter paper, and reads each sheet back."""
import os
import re
import shutil
import subprocess
import sys
import unicodedata
import zlib

CHROMIUM = shutil.which("chromium") or shutil.which("chromium-browser") or shutil.which("google-chrome")


def squeeze(text):
    """Text as it's compared, with no ligatures, and no spaces, since a line may break at any."""
    return "".join(unicodedata.normalize("NFKC", text).split())


def read_sheets(pdf):
    """Returns the text on each page of a PDF that Chromium wrote."""
    objects = dict(re.findall(r"(\d+) 0 obj\n(.*?)\nendobj", pdf.decode("latin-1"), re.S))

    def stream(key, owner):
        head, _, body = objects[re.search(rf"/{key} (\d+)", owner)[1]].partition(" stream\n")
        return zlib.decompress(body.encode("latin-1")).decode("latin-1") if "Flate" in head else ""

    def letters(font):
        found = {}
        table = stream("ToUnicode", objects[font]).partition("endcodespacerange")[2]
        for first, last, text in re.findall(r"^<(\w+)>(?: <(\w+)>)? <(\w+)>$", table, re.M):
            for i, glyph in enumerate(range(int(first, 16), int(last or first, 16) + 1)):
                found[f"{glyph:04X}"] = (int(text, 16) + i).to_bytes(len(text) // 2, "big").decode("utf-16-be")
        return found

    fonts = {number: letters(number) for number, body in objects.items() if "/ToUnicode" in body}
    sheets = []
    for page in (body for body in objects.values() if body.startswith("<</Type /Page\n")):
        assert "/MediaBox [0 0 612 792]" in page, "the paper isn't letter"
        text = ""
        for number, glyphs in re.findall(r"/F(\d+) [\d.]+ Tf|<(\w+)> Tj", stream("Contents", page)):
            if number:
                font = fonts[number]
            text += "".join(font[glyph] for glyph in re.findall("....", glyphs))
        sheets.append(squeeze(text))
    return sheets


def print_cards(lines):
    with open("show", "w") as show:
        show.write("\n".join(lines))
    run = subprocess.run([os.environ["PROGRAM"], "show", "-o", "out"], capture_output=True, text=True)
    assert run.returncode in (0, 1), run.stderr
    flags = ["--headless", "--no-sandbox", "--user-data-dir=profile", "--no-pdf-header-footer"]
    subprocess.run([CHROMIUM, *flags, "--print-to-pdf=cards.pdf", "out/cards.html"], capture_output=True, check=True)
    with open("cards.pdf", "rb") as pdf:
        sheets = read_sheets(pdf.read())
    os.remove("cards.pdf")
    return sheets


if not CHROMIUM:
    with open(os.environ["SKIP_FILE"], "w") as reason:
        reason.write("Chromium isn't installed")
    sys.exit()

sheets = print_cards([
    "title Homecoming", "section T 3 Trumpets", "marcher T1 Ada Okafor", "start A", "line 8,10 to 0,10",
    "move 48 to B", "follow T1 to 50,10", "move 32 to C", "follow T1 to 50,40",
])
labels = [re.findall(r"(?<!follow)T\d(?:\(AdaOkafor\))?", sheet) for sheet in sheets]
assert labels == [["T1(AdaOkafor)"]] * 2 + [["T2"]] * 2 + [["T3"]] * 2, labels


def check_cards(lines):
    """Checks that every row of the text cards is printed once, on a sheet that says whose it is, and that
    no sheet is without a row. No two rows of the show may read alike. Returns the
    sheets that each card's rows are on."""
    sheets = print_cards(lines)
    with open("out/cards.txt") as cards:
        cards = [card.splitlines() for card in cards.read().split("\n\n")[1:]]

    spreads = []
    for heading, _, *rows in cards:
        title, spread = squeeze(heading.rpartition(", ")[0]), set()
        for row in map(squeeze, rows):
            found = [i for i, sheet in enumerate(sheets) if row in sheet]
            assert len(found) == 1, f"{title}'s row {row} is on sheets {found}"
            assert title in sheets[found[0]], f"sheet {found[0] + 1} doesn't say that it's {title}'s"
            spread.add(found[0])
        spreads.append(spread)
    rowless = set(range(len(sheets))).difference(*spreads)
    assert not rowless, f"sheets {[i + 1 for i in sorted(rowless)]} have no rows"
    return spreads


def walkers(lengths, name="", to="B"):
    """A show whose cards have these numbers of rows. Each marcher has a section and a depth of their own."""
    letters = [chr(ord("A") + i // 26) + chr(ord("A") + i % 26) for i in range(len(lengths))]
    lines = ["clearance 0.25", *(f"section {each} 1 Winds" for each in letters)]
    lines += [f"marcher {each}1 {name}" for each in letters[::2] if name]
    lines += ["start A", *(f"solo {each}1 at 1,{i / 2}" for i, each in enumerate(letters)), f"move 200 to {to}"]
    # A checkpoint is dropped if the next is at the same place, which leaves a row for the opening, one for
    # marking time, and one for each quarter step.
    for i, (each, rows) in enumerate(zip(letters, lengths)):
        lines.append(f"follow {each}1 to {1 + (rows - 2) / 4},{i / 2} every 1 for {each}")
    return lines


# Cards of every length up to three sheets, so that a sheet ends at every point of a card.
lengths = range(3, 101)
spreads = check_cards(walkers(lengths, name="Ada Okafor"))
assert spreads[0] == spreads[1] == {0}, "short cards don't share a sheet"
assert all(len(spread) == 1 for spread in spreads[:25]), "a short card is cut in two"
assert len(spreads[-1]) == 3
check_cards(walkers(lengths[::-1], name="Maria de los Angeles " * 6, to="a set with a name that wraps " * 2))

# The first card and the last are special, and may just fit their sheet or just not.
for rows in range(30, 42):
    check_cards(walkers([rows]))

# A show of 60 sets, in which each row is a set.
sets = [[f"move 4 to Picture {i}", f"line {i},10 to {i},12"] for i in range(1, 60)]
check_cards(["section T 2 Trumpets", "marcher T2 Ada Okafor", "start A", "line 0,10 to 0,12", *sum(sets, [])])
