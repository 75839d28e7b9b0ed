#!/usr/bin/env python3
"""Has the built program plan shows for 300, marches them from the cards alone, and checks the report
and the film against what happened. Checkpoints are compared with a plain model of the maneuvers. This
shares no code with the program, and measures in floating-point steps."""
import cmath
import collections
import itertools
import math
import os
import random
import re
import subprocess
import xml.dom.minidom

# The lines that set a show up, and what they should mean.
Rules = collections.namedtuple("Rules", "setup hashes clearance stride section_strides", defaults=[{}])
Leg = collections.namedtuple("Leg", "first last to to_five note")

TITLE = '</title><script> & "Co"'  # Names like this mustn't break the picture.
BEATS = [64, 64, 24]  # The last move is too short, so that there's trouble to report.
# The program rounds each marcher's position on each beat to 0.01 of a step along both axes.
ROUNDING = 0.03
BLUR = 0.3  # The film rounds to 0.1 of a pixel, both for the people and for the field.


def write_show(rules):
    lines = [f"section {letter} 30 <b>{letter} & O'Neil" for letter in "ABCDEFGHIJ"]
    block = [f"line -49,{y} to 49,{y}" for y in range(20, 56, 6)]
    lines += [*rules.setup, "start Block", *block]
    lines += [f"move {BEATS[0]} to Rings", *(f"circle 0,42 radius {r}" for r in (38, 31, 24, 17))]
    lines += ["pin E7 at 0,4", "solo J1 at 0,42"]
    lines += [f"move {BEATS[1]} to Files", *(f"line {x},6 to {x},78" for x in range(-33, 34, 6))]
    lines += [f"move {BEATS[2]} to Block", *block]
    return lines


def plan(lines):
    with open("show", "w") as show:
        show.write("\n".join([f"title {TITLE}", *lines]))
    return subprocess.run([os.environ["PROGRAM"], "show", "-o", "out"], capture_output=True, text=True)


def pace_out(across, back, hashes):
    landmarks = {"front sideline": 0, "front hash": hashes[0], "back hash": hashes[1], "back sideline": 84}
    steps, direction, landmark = re.fullmatch(r"([\d.]*) ?(on|behind|in front of) the (.*)", back).groups()
    y = landmarks[landmark] + float(steps or 0) * (1 if direction == "behind" else -1)
    if across == "On the 50":
        return complex(0, y)
    side, steps, direction, line = re.fullmatch(r"Side (.): ([\d.]*) ?(\w+) the (.*)", across).groups()
    x = (50 - int(line)) * 8 / 5 + float(steps or 0) * (1 if direction == "outside" else -1)
    return complex(-x if side == "1" else x, y)


def march(card, rules, counts):
    """Returns the marcher's positions on each beat of each move, and each move's legs."""
    rows = [re.split(r"  +", row) for row in card.splitlines()[2:]]
    here = pace_out(*rows[0][1:3], rules.hashes)
    moves, legs = [], []
    for name, beats, stride, across, back, *note in rows[1:]:
        if name:
            moves.append([here])
            legs.append([])
        first, last = span(beats)
        assert first == len(moves[-1]), "the legs don't join up"
        there, count = pace_out(across, back, rules.hashes), last - first + 1
        moves[-1] += [here + (there - here) * (i + 1) / count for i in range(count)]
        if there == here:
            assert stride == "mark time" and (last < counts[len(moves) - 1] or first == 1), "early arrival"
            to_five = math.inf
        else:
            to_five = 8 * count / abs(there - here)
            assert math.floor(to_five * 10 + 1e-9) / 10 == float(stride.split()[0]), "wrong stride"
        legs[-1].append(Leg(first, last, there, to_five, "".join(note)))
        here = there
    assert [len(move) - 1 for move in moves] == counts, "someone doesn't arrive on the final beat"
    return moves, legs


def span(beats):
    ends = beats.split("-")
    return int(ends[0]), int(ends[-1])


def spell_out(ranges):
    return [beat for first, last in map(span, ranges.split(", ")) for beat in range(first, last + 1)]


def nearest(start, end):
    """The least that a gap gets, as it changes steadily from start to end."""
    change = end - start
    part = 0 if change == 0 else min(1, max(0, -(start / change).real))
    return abs(start + change * part)


def pixels(text):
    return [complex(float(x), float(y)) for x, y in re.findall(r"(-?[\d.]+),(-?[\d.]+)", text)]


def watch(film, tracks, rules):
    """Checks that the film shows everyone where their card puts them, on the field as it's drawn."""
    paths = film.getElementsByTagName("path")
    lines = next(path for path in paths if path.getAttribute("stroke-width") == "1.4")
    left, right, far_right, _ = pixels(lines.getAttribute("d"))[:4]
    assert left.real < right.real and far_right.imag < right.imag, "the field is seen from the wrong side"
    middle = (left.real + right.real) / 2
    near, far = right.real - middle, far_right.real - middle

    def pixel(place):
        # In perspective, what grows evenly with depth is the reciprocal of the field's width.
        half = 1 / (1 / near + (1 / far - 1 / near) * place.imag / 84)
        down = right.imag + (far_right.imag - right.imag) * (half - near) / (far - near)
        return complex(middle + half * place.real / 96, down)

    def shows(drawn, places):
        return len(drawn) == len(places) and all(abs(a - pixel(b)) < BLUR for a, b in zip(drawn, places))

    yard_lines = [complex(x, y) for x in range(-80, 81, 8) for y in (0, 84)]
    assert shows(pixels(lines.getAttribute("d"))[4:], yard_lines), "the yard lines are in the wrong place"
    numbers = [text for text in film.getElementsByTagName("text") if text.hasAttribute("transform")]
    assert [int(text.firstChild.data) for text in numbers[::2]] == [10, 20, 30, 40, 50, 40, 30, 20, 10]
    origins = [complex(*map(float, text.getAttribute("transform")[:-1].split()[4:])) for text in numbers[::2]]
    assert shows(origins, [complex(x, 11) for x in range(-64, 65, 16)]), "the numbers are off their lines"

    marks = pixels(lines.parentNode.getElementsByTagName("path")[1].getAttribute("d"))
    hashes = [complex(x, y) for y in rules.hashes for x in (-80.6, -79.4)]
    assert shows(marks[:4], hashes), "the hashes are in the wrong place"

    # Everyone is drawn once in the opening, once in each move and once in the last set.
    figures = collections.defaultdict(list)
    for use in film.getElementsByTagName("use"):
        figures[use.parentNode.firstChild.firstChild.data].append(use.parentNode)
    assert figures.keys() == tracks.keys()
    for who, moves in tracks.items():
        for figure, track in zip(figures[who], [moves[0][:1], *moves, moves[-1][-1:]], strict=True):
            start = pixels(figure.getAttribute("transform"))
            motions = figure.getElementsByTagName("animateTransform")
            frames = pixels(motions[0].getAttribute("values")) if motions else start * len(track)
            assert shows(start, track[:1]) and shows(frames, track), f"the film misplaces {who}"


def rehearse(run, rules, counts):
    """Checks the report and the film of a show whose moves have these beats. Returns everyone's tracks
    and legs, and the moves that have collisions."""
    film = xml.dom.minidom.parse("out/drill.svg")
    assert film.getElementsByTagName("title")[0].firstChild.data == TITLE

    listed_collisions, listed_strides = set(), []
    for move, text in enumerate(re.split(r"^Set ", run.stdout, flags=re.M)[2:]):
        for a, b, ranges in re.findall(r"Collision: (\w+) and (\w+) on beats? (.*)", text):
            listed_collisions |= {(move, a, b, beat) for beat in spell_out(ranges)}
        for who, ranges, stride, ending in re.findall(r"stride: (\w+) on beats? (.*), at (\S+) to 5(.*)", text):
            own = rules.section_strides.get(who[0])
            assert ending == (f" (limit {own} to 5)" if own else ""), (who, ending)
            listed_strides.append((who, move, spell_out(ranges), float(stride)))
    assert run.returncode == (1 if listed_collisions or listed_strides else 0), run.stderr

    with open("out/cards.txt") as cards:
        marched = {card.split(",")[0]: march(card, rules, counts) for card in cards.read().split("\n\n")[1:]}
    tracks = {who: moves for who, (moves, _) in marched.items()}
    legs = {who: moves for who, (_, moves) in marched.items()}

    overlong = []
    for who, move in itertools.product(legs, range(len(counts))):
        limit = rules.section_strides.get(who[0], rules.stride)
        long = [leg for leg in legs[who][move] if leg.to_five < limit]
        assert long == [leg for leg in legs[who][move] if "OVERLONG" in leg.note], (who, move)
        if long:
            beats = [beat for leg in long for beat in range(leg.first, leg.last + 1)]
            overlong.append((who, move, beats, math.floor(min(leg.to_five for leg in long) * 10 + 1e-9) / 10))
    assert sorted(listed_strides) == sorted(overlong)

    for a, b in itertools.combinations(tracks, 2):
        for move, beats in enumerate(counts):
            gaps = [p - q for p, q in zip(tracks[a][move], tracks[b][move])]
            for beat in range(1, beats + 1):
                gap = nearest(gaps[beat - 1], gaps[beat])
                if abs(gap - rules.clearance) > ROUNDING:
                    assert (gap < rules.clearance) == ((move, a, b, beat) in listed_collisions), (move, a, b, beat, gap)

    watch(film, tracks, rules)
    return tracks, legs, {move for move, *_ in listed_collisions}


def rehearse_shapes(rules):
    run = plan(write_show(rules))
    assert run.returncode == 1 and "Overlong stride" in run.stdout, run.stderr
    tracks, _, collided = rehearse(run, rules, BEATS)
    assert collided == {2}, "only the hurried move should have collisions"
    assert len(tracks) == 300
    assert (tracks["E7"][0][-1], tracks["J1"][0][-1]) == (4j, 42j), "a pin was ignored"
    assert {moves[2][-1] for moves in tracks.values()} == {
        complex(x, y) for x in range(-49, 50, 2) for y in range(20, 56, 6)
    }, "the block isn't filled"


def point(word):
    return complex(*map(float, word.split(",")))


def to_grid(place):
    def nearest_quarter(steps):
        return math.copysign(math.floor(abs(steps) * 4 + 0.5 + 1e-9), steps) / 4

    return complex(nearest_quarter(place.real), nearest_quarter(place.imag))


def stroke(start, end, through=None):
    """Returns a line's or an arc's length, and a function from a fraction of it to the place there."""
    if through is None:
        return abs(end - start), lambda part: start + (end - start) * part
    # An arc sweeps twice the angle by which its two chords turn.
    sweep = 2 * cmath.phase((end - through) / (through - start))
    arm = (end - start) / (cmath.rect(1, sweep) - 1)
    return abs(arm * sweep), lambda part: start - arm + arm * cmath.rect(1, sweep * part)


def walk(strokes, distance):
    for length, place in strokes:
        if distance <= length + 1e-9:
            return place(distance / length)
        distance -= length


def model(maneuver, places, beats):
    """Returns each marcher's note and checkpoints, given where the maneuver's people stand."""
    text, _, every = maneuver.partition(" every ")
    kind, subject, *rest = text.split()
    if kind == "slide":
        ways = {who: ("slide", lambda part, at=at: at + point(subject) * part) for who, at in places.items()}
    elif kind == "rotate":
        center, angle = point(rest[1]), math.radians(int(subject))
        ways = {
            who: ("rotate", lambda part, at=at: center + (at - center) * cmath.rect(1, angle * part))
            for who, at in places.items()
        }
    else:
        path, pen = [], places[subject]
        for through, to in re.findall(r"(?:through (\S+) )?to (\S+)", text):
            path.append(stroke(pen, point(to), point(through) if through else None))
            pen = point(to)
        distance, who, note, ways = sum(length for length, _ in path), subject, "lead", {}
        while True:
            ways[who] = (note, lambda part, path=path: walk(path, distance * part))
            waiting = [other for other in places if other not in ways]
            if not waiting:
                break
            behind = min(waiting, key=lambda other: round(abs(places[other] - places[who]), 9))
            who, note, path = behind, f"follow {who}", [stroke(places[behind], places[who]), *path]

    spacing = int(every or {"slide": beats, "rotate": 4, "follow": 2}[kind])
    found = {}
    for who, (note, way) in ways.items():
        stops = [(beat, to_grid(way(beat / beats))) for beat in [*range(spacing, beats, spacing), beats]]
        found[who] = (note, [stop for stop, after in zip(stops, stops[1:]) if stop[1] != after[1]] + stops[-1:])
    return found


def rehearse_maneuvers(opening, moves):
    """Each move is its beats, its maneuvers by the letters of their sections, and any other lines.
    Returns false if the show is refused for where it takes people."""
    lines = [*opening]
    for beats, maneuvers, others in moves:
        lines += [f"move {beats} to Next", *(f"{text} for {' '.join(letters)}" for letters, text in maneuvers.items())]
        lines += others
    run = plan(lines)
    if "would both end at" in run.stderr or "would leave the field" in run.stderr:
        return False

    assert run.returncode in (0, 1), (lines, run.stderr)
    tracks, legs, _ = rehearse(run, USUAL, [beats for beats, *_ in moves])
    for move, (beats, maneuvers, _) in enumerate(moves):
        for letters, text in maneuvers.items():
            places = {who: tracks[who][move][0] for who in tracks if who[0] in letters}
            for who, (note, stops) in model(text, places, beats).items():
                assert [(leg.last, leg.to) for leg in legs[who][move]] == stops, (lines, move, who)
                notes = [re.sub(r"(; )?(OVERLONG|COLLISION).*", "", leg.note) for leg in legs[who][move]]
                assert notes == [note] + [""] * (len(stops) - 1), (lines, move, who)
    return True


def random_maneuver(rng, leader, beats):
    # These lie on a circle, so no three are in a straight line.
    a, b, c = (f"{x - 60},{y + 42}" for x, y in rng.sample([(5, 0), (3, 4), (-4, 3), (0, -5), (-3, -4)], 3))
    spacing = rng.randint(1, 5)
    most = min(360, 45 * beats // min(spacing, beats))
    place = f"{rng.randint(-32, 32) / 4},{rng.randint(136, 200) / 4}"
    return rng.choice([
        f"slide {rng.randint(-32, 32) / 4},{rng.randint(-32, 32) / 4}",
        f"rotate {rng.choice([-1, 1]) * rng.randint(1, most)} about {place} every {spacing}",
        f"follow {leader} to {rng.randint(20, 24)},42 to {place} every {spacing}",
        f"follow {leader} to {a} through {b} to {c} to {place}",
    ])


USUAL = Rules(setup=[], hashes=(28, 56), clearance=1, stride=5)
rehearse_shapes(USUAL)
rehearse_shapes(Rules(["hashes college", "clearance 0.75", "stride 4.5 to 5"], (32, 52), clearance=0.75, stride=4.5))
rehearse_shapes(USUAL._replace(
    setup=["stride 6.5 to 5 for A D", "stride 3 to 5 for B J", "stride 5.0 to 5 for E"],
    section_strides={"A": 6.5, "D": 6.5, "B": 3, "J": 3, "E": 5},
))

assert rehearse_maneuvers(
    [*(f"section {letter} 50 Winds" for letter in "ABCDEF"), "start Ranks"]
    + [f"line -36.75,{y} to 36.75,{y} for {letter}" for letter, y in zip("ABCDEF", range(27, 58, 6))],
    [
        (40, {"ABCDEF": "rotate -360 about 0,42"}, []),
        (24, {"A": "follow A1 through -44,20 to -36,12 to -24,12", "BCD": "slide 2,-4", "E": "rotate 30 about 0,51 every 3"},
         ["arc -40,60 through 0,76 to 40,60"]),
        (15, {"BCD": "follow C25 to 1.25,80.5", "AEF": "slide 0,0"}, []),
    ],
)

rng, accepted = random.Random(1), 0
for _ in range(150):
    moves = [
        (beats, {letter: random_maneuver(rng, f"{letter}{rng.randint(1, 4)}", beats) for letter in "AB"}, [shape])
        for beats, shape in [(rng.randint(1, 24), "line -6,46 to 6,49"), (rng.randint(1, 24), "circle 0,42 radius 3")]
    ]
    opening = ["section A 5 Altos", "section B 4 Basses", "section C 3 Cymbals", "start Rows"]
    accepted += rehearse_maneuvers([*opening, "line -6,38 to 6,38", "line -6,42 to 6,42", "line -6,46 to 6,46"], moves)
assert accepted >= 120, f"only {accepted} of the random shows were accepted"
