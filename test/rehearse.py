#!/usr/bin/env python3
"""Has the built program plan a show for 300, marches it from the cards alone, and checks the report
and the film against what happened. This shares no code with the program, and measures in
floating-point steps."""
import collections
import itertools
import math
import os
import re
import subprocess
import xml.dom.minidom

# The lines that set a show up, and what they should mean.
Rules = collections.namedtuple("Rules", "setup hashes clearance stride")

TITLE = '</title><script> & "Co"'  # Names like this mustn't break the picture.
BEATS = [64, 64, 24]  # The last move is too short, so that there's trouble to report.
# The program rounds each marcher's position on each beat to 0.01 of a step along both axes.
ROUNDING = 0.03
BLUR = 0.3  # The film rounds to 0.1 of a pixel, both for the people and for the field.


def write_show(rules):
    lines = [f"title {TITLE}", *(f"section {letter} 30 <b>{letter} & O'Neil" for letter in "ABCDEFGHIJ")]
    block = [f"line -49,{y} to 49,{y}" for y in range(20, 56, 6)]
    lines += [*rules.setup, "start Block", *block]
    lines += [f"move {BEATS[0]} to Rings", *(f"circle 0,42 radius {r}" for r in (38, 31, 24, 17))]
    lines += ["pin E7 at 0,4", "solo J1 at 0,42"]
    lines += [f"move {BEATS[1]} to Files", *(f"line {x},6 to {x},78" for x in range(-33, 34, 6))]
    lines += [f"move {BEATS[2]} to Block", *block]
    with open("show", "w") as show:
        show.write("\n".join(lines))


def pace_out(across, back, hashes):
    landmarks = {"front sideline": 0, "front hash": hashes[0], "back hash": hashes[1], "back sideline": 84}
    steps, direction, landmark = re.fullmatch(r"([\d.]*) ?(on|behind|in front of) the (.*)", back).groups()
    y = landmarks[landmark] + float(steps or 0) * (1 if direction == "behind" else -1)
    if across == "On the 50":
        return complex(0, y)
    side, steps, direction, line = re.fullmatch(r"Side (.): ([\d.]*) ?(\w+) the (.*)", across).groups()
    x = (50 - int(line)) * 8 / 5 + float(steps or 0) * (1 if direction == "outside" else -1)
    return complex(-x if side == "1" else x, y)


def march(card, rules):
    """Returns the marcher's positions on each beat of each move, and their overlong legs."""
    rows = [re.split(r"  +", row) for row in card.splitlines()[2:]]
    here = pace_out(*rows[0][1:3], rules.hashes)
    moves, overlong = [], []
    for name, beats, stride, across, back, *_ in rows[1:]:
        if name:
            moves.append([here])
        first, last = span(beats)
        assert first == len(moves[-1]), "the legs don't join up"
        there, count = pace_out(across, back, rules.hashes), last - first + 1
        moves[-1] += [here + (there - here) * (i + 1) / count for i in range(count)]
        if there == here:
            assert stride == "mark time" and (last < BEATS[len(moves) - 1] or first == 1), "early arrival"
        else:
            to_five = 8 * count / abs(there - here)
            assert math.floor(to_five * 10 + 1e-9) / 10 == float(stride.split()[0]), "wrong stride"
            if to_five < rules.stride:
                overlong.append((len(moves) - 1, beats))
        here = there
    assert [len(move) - 1 for move in moves] == BEATS, "someone doesn't arrive on the final beat"
    return moves, overlong


def span(beats):
    ends = beats.split("-")
    return int(ends[0]), int(ends[-1])


def nearest(start, end):
    """The least that a gap gets, as it changes steadily from start to end."""
    change = end - start
    part = 0 if change == 0 else min(1, max(0, -(start / change).real))
    return abs(start + change * part)


def pixels(text):
    return [complex(float(x), float(y)) for x, y in re.findall(r"(-?[\d.]+),(-?[\d.]+)", text)]


def watch(film, tracks, rules):
    """Checks that the film shows everyone where their card puts them, on the field as it's drawn."""
    paths = film.getElementsByTagName("path")
    lines = next(path for path in paths if path.getAttribute("stroke-width") == "1.4")
    left, right, far_right, _ = pixels(lines.getAttribute("d"))[:4]
    assert left.real < right.real and far_right.imag < right.imag, "the field is seen from the wrong side"
    middle = (left.real + right.real) / 2
    near, far = right.real - middle, far_right.real - middle

    def pixel(place):
        # In perspective, what grows evenly with depth is the reciprocal of the field's width.
        half = 1 / (1 / near + (1 / far - 1 / near) * place.imag / 84)
        down = right.imag + (far_right.imag - right.imag) * (half - near) / (far - near)
        return complex(middle + half * place.real / 96, down)

    def shows(drawn, places):
        return len(drawn) == len(places) and all(abs(a - pixel(b)) < BLUR for a, b in zip(drawn, places))

    yard_lines = [complex(x, y) for x in range(-80, 81, 8) for y in (0, 84)]
    assert shows(pixels(lines.getAttribute("d"))[4:], yard_lines), "the yard lines are in the wrong place"
    numbers = [text for text in film.getElementsByTagName("text") if text.hasAttribute("transform")]
    assert [int(text.firstChild.data) for text in numbers[::2]] == [10, 20, 30, 40, 50, 40, 30, 20, 10]
    origins = [complex(*map(float, text.getAttribute("transform")[:-1].split()[4:])) for text in numbers[::2]]
    assert shows(origins, [complex(x, 11) for x in range(-64, 65, 16)]), "the numbers are off their lines"

    marks = pixels(lines.parentNode.getElementsByTagName("path")[1].getAttribute("d"))
    hashes = [complex(x, y) for y in rules.hashes for x in (-80.6, -79.4)]
    assert shows(marks[:4], hashes), "the hashes are in the wrong place"

    # Everyone is drawn once in the opening, once in each move and once in the last set.
    figures = collections.defaultdict(list)
    for use in film.getElementsByTagName("use"):
        figures[use.parentNode.firstChild.firstChild.data].append(use.parentNode)
    assert figures.keys() == tracks.keys()
    for who, moves in tracks.items():
        for figure, track in zip(figures[who], [moves[0][:1], *moves, moves[-1][-1:]], strict=True):
            start = pixels(figure.getAttribute("transform"))
            motions = figure.getElementsByTagName("animateTransform")
            frames = pixels(motions[0].getAttribute("values")) if motions else start * len(track)
            assert shows(start, track[:1]) and shows(frames, track), f"the film misplaces {who}"


def rehearse(rules):
    write_show(rules)
    run = subprocess.run([os.environ["PROGRAM"], "show", "-o", "out"], capture_output=True, text=True)
    assert run.returncode == 1, run.stderr
    film = xml.dom.minidom.parse("out/drill.svg")
    assert film.getElementsByTagName("title")[0].firstChild.data == TITLE

    listed_collisions, listed_strides = set(), set()
    for move, text in enumerate(re.split(r"^Set ", run.stdout, flags=re.M)[2:]):
        for a, b, ranges in re.findall(r"Collision: (\w+) and (\w+) on beats? (.*)", text):
            for first, last in map(span, ranges.split(", ")):
                listed_collisions |= {(move, a, b, beat) for beat in range(first, last + 1)}
        listed_strides |= {(who, move, beats) for who, beats in re.findall(r"stride: (\w+) on beats? (.*),", text)}
    assert {move for move, *_ in listed_collisions} == {2}, "only the hurried move should have collisions"

    with open("out/cards.txt") as cards:
        marched = {card.split(",")[0]: march(card, rules) for card in cards.read().split("\n\n")[1:]}
    tracks = {who: moves for who, (moves, _) in marched.items()}
    assert len(tracks) == 300
    assert (tracks["E7"][0][-1], tracks["J1"][0][-1]) == (4j, 42j), "a pin was ignored"
    assert {moves[2][-1] for moves in tracks.values()} == {
        complex(x, y) for x in range(-49, 50, 2) for y in range(20, 56, 6)
    }, "the block isn't filled"
    assert listed_strides and listed_strides == {(who, *leg) for who, (_, legs) in marched.items() for leg in legs}

    for a, b in itertools.combinations(tracks, 2):
        for move, beats in enumerate(BEATS):
            gaps = [p - q for p, q in zip(tracks[a][move], tracks[b][move])]
            for beat in range(1, beats + 1):
                gap = nearest(gaps[beat - 1], gaps[beat])
                if abs(gap - rules.clearance) > ROUNDING:
                    assert (gap < rules.clearance) == ((move, a, b, beat) in listed_collisions), (move, a, b, beat, gap)

    watch(film, tracks, rules)


rehearse(Rules(setup=[], hashes=(28, 56), clearance=1, stride=5))
rehearse(Rules(["hashes college", "clearance 0.75", "stride 4.5 to 5"], (32, 52), clearance=0.75, stride=4.5))
