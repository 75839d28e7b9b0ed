#!/usr/bin/env python3
"""Prints the built program's cards from Chromium on letter paper, and reads each sheet back."""
import os
import re
import shutil
import subprocess
import sys
import unicodedata
import zlib

CHROMIUM = shutil.which("chromium") or shutil.which("chromium-browser") or shutil.which("google-chrome")


def squeeze(text):
    """Text as it's compared, with no ligatures, and no spaces, since a line may break at any."""
    return "".join(unicodedata.normalize("NFKC", text).split())


def read_sheets(pdf):
    """Returns the text on each page of a PDF that Chromium wrote."""
    objects = dict(re.findall(r"(\d+) 0 obj\n(.*?)\nendobj", pdf.decode("latin-1"), re.S))

    def stream(key, owner):
        head, _, body = objects[re.search(rf"/{key} (\d+)", owner)[1]].partition(" stream\n")
        return zlib.decompress(body.encode("latin-1")).decode("latin-1") if "Flate" in head else ""

    def letters(font):
        found = {}
        table = stream("ToUnicode", objects[font]).partition("endcodespacerange")[2]
        for first, last, text in re.findall(r"^<(\w+)>(?: <(\w+)>)? <(\w+)>$", table, re.M):
            for i, glyph in enumerate(range(int(first, 16), int(last or first, 16) + 1)):
                found[f"{glyph:04X}"] = (int(text, 16) + i).to_bytes(len(text) // 2, "big").decode("utf-16-be")
        return found

    fonts = {number: letters(number) for number, body in objects.items() if "/ToUnicode" in body}
    sheets = []
    for page in (body for body in objects.values() if body.startswith("<</Type /Page\n")):
        assert "/MediaBox [0 0 612 792]" in page, "the paper isn't letter"
        text = ""
        for number, glyphs in re.findall(r"/F(\d+) [\d.]+ Tf|<(\w+)> Tj", stream("Contents", page)):
            if number:
                font = fonts[number]
            text += "".join(font[glyph] for glyph in re.findall("....", glyphs))
        sheets.append(squeeze(text))
    return sheets


def print_cards(lines):
    with open("show", "w") as show:
        show.write("\n".join(lines))
    run = subprocess.run([os.environ["PROGRAM"], "show", "-o", "out"], capture_output=True, text=True)
    assert run.returncode in (0, 1), run.stderr
    flags = ["--headless", "--no-sandbox", "--user-data-dir=profile", "--no-pdf-header-footer"]
    subprocess.run([CHROMIUM, *flags, "--print-to-pdf=cards.pdf", "out/cards.html"], capture_output=True, check=True)
    with open("cards.pdf", "rb") as pdf:
        sheets = read_sheets(pdf.read())
    os.remove("cards.pdf")
    return sheets


if not CHROMIUM:
    with open(os.environ["SKIP_FILE"], "w") as reason:
        reason.write("Chromium isn't installed")
    sys.exit()

sheets = print_cards([
    "title Homecoming", "section T 3 Trumpets", "marcher T1 Ada Okafor", "start A", "line 8,10 to 0,10",
    "move 48 to B", "follow T1 to 50,10", "move 32 to C", "follow T1 to 50,40",
])
labels = [re.findall(r"(?<!follow)T\d(?:\(AdaOkafor\))?", sheet) for sheet in sheets]
assert labels == [["T1(AdaOkafor)"]] * 2 + [["T2"]] * 2 + [["T3"]] * 2, labels
