"""Reads a PDF from Chromium as a person would read the paper.

It knows just the drawing commands that Chromium uses for this page, and takes every shape for the
box round it.
"""
import re
import zlib

SPOILED = "▯"
UNMOVED = (1, 0, 0, 1, 0, 0)
TOKEN = re.compile(r"<<.*?>>|<[0-9A-F]*>|[^\s<]+", re.S)


def sheets_of(pdf):
    """Each sheet's runs of text, in which pieces that are side by side have run together. A letter
    that's cut off or covered, even partly, is SPOILED."""
    objects = {}
    for number, body in re.findall(rb"(\d+) 0 obj\n(.*?)\nendobj\n", pdf, re.S):
        head, _, stream = body.partition(b" stream\n")
        objects[number.decode()] = (head.decode("latin-1"), stream)

    def head_of(text, key):
        return objects[re.search(rf"/{key} \[?(\d+) 0 R", text)[1]][0]

    def stream_of(text, key):
        return zlib.decompress(objects[re.search(rf"/{key} (\d+) 0 R", text)[1]][1]).decode("latin-1")

    def pages_under(head):
        kids = re.search(r"/Kids \[(.*?)\]", head, re.S)
        if not kids:
            return [head]
        return [page for kid in re.findall(r"(\d+) 0 R", kids[1])
                for page in pages_under(objects[kid][0])]

    fonts = {f"/F{number}": (letters_of(stream_of(head, "ToUnicode")),
                             widths_of(head_of(head, "DescendantFonts")))
             for number, (head, _) in objects.items() if "/Subtype /Type0" in head}
    catalog = next(head for head, _ in objects.values() if "/Type /Catalog" in head)
    return [read_sheet(stream_of(page, "Contents"), fonts)
            for page in pages_under(head_of(catalog, "Pages"))]


def says(runs, words):
    """Whether the runs have these words, wherever their lines break, with nothing run into them."""
    spelled = r"\s+".join(r"\n?".join(map(re.escape, word)) for word in words.split())
    return re.search(rf"(?<!\S){spelled}(?!\S)", "\n".join(runs)) is not None


def letters_of(character_map):
    letters = {}
    for line in character_map.partition("endcodespacerange")[2].splitlines():
        match re.findall(r"<(\w+)>", line):
            case [glyph, text]:
                letters[int(glyph, 16)] = bytes.fromhex(text).decode("utf-16-be")
            case [first, last, letter]:
                for i, glyph in enumerate(range(int(first, 16), int(last, 16) + 1)):
                    letters[glyph] = chr(int(letter, 16) + i)
    return letters


def widths_of(font):
    """A function that gives a glyph's width, in ems."""
    widths, listed = {}, re.search(r"/W \[(.*)\]", font)
    for first, each, last, same in re.findall(
            r"(\d+) (?:\[(.*?)\]|(\d+) ([\d.]+))", listed[1] if listed else ""):
        widths.update(enumerate(each.split() or [same] * (int(last) - int(first) + 1), int(first)))
    usual = re.search(r"/DW ([\d.]+)", font)[1]
    return lambda glyph: float(widths.get(glyph, usual)) / 1000


def times(m, n):
    return (m[0] * n[0] + m[1] * n[2], m[0] * n[1] + m[1] * n[3],
            m[2] * n[0] + m[3] * n[2], m[2] * n[1] + m[3] * n[3],
            m[4] * n[0] + m[5] * n[2] + n[4], m[4] * n[1] + m[5] * n[3] + n[5])


def box_round(numbers, m):
    points = [times((1, 0, 0, 1, x, y), m)[4:] for x, y in zip(numbers[::2], numbers[1::2])]
    xs, ys = zip(*points)
    return (min(xs), min(ys), max(xs), max(ys))


def common(a, b):
    return (max(a[0], b[0]), max(a[1], b[1]), min(a[2], b[2]), min(a[3], b[3]))


def overlap(a, b):
    left, bottom, right, top = common(a, b)
    return right - left > 0.5 and top - bottom > 0.5


def what_joins(left, right):
    """What's seen between two letters: nothing or a space, or None if they stand apart."""
    _, bottom, _, top = common(left["box"], right["box"])
    gap = (right["box"][0] - left["box"][2]) / (left["box"][3] - left["box"][1])
    if top <= bottom or not -0.15 < gap < 0.8:
        return None
    return " " if gap > 0.15 else ""


def run_together(pieces):
    """Chromium draws each element's text as a piece, but paper doesn't show where one ends."""
    runs = []
    for piece in sorted(pieces, key=lambda it: it[0]["box"][0]):
        text = "".join(letter["text"] for letter in piece)
        for run in runs:
            if (joint := what_joins(run["last"], piece[0])) is not None:
                run.update(text=run["text"] + joint + text, last=piece[-1])
                break
        else:
            runs.append({"text": text, "last": piece[-1], "order": pieces.index(piece)})
    return [run["text"] for run in sorted(runs, key=lambda it: it["order"])]


def read_sheet(commands, fonts):
    matrix, clip, saved = UNMOVED, (0, 0, 1e9, 1e9), []
    operands, path, pieces, letters = [], [], [], []

    def cover(box):
        for letter in letters:
            if overlap(letter["box"], box):
                letter["text"] = SPOILED

    for token in TOKEN.findall(commands):
        if not token[0].isalpha():
            operands.append(token if token[0] in "/<[]" else float(token))
            continue
        match token:
            case "q": saved.append((matrix, clip))
            case "Q": matrix, clip = saved.pop()
            case "cm": matrix = times(operands, matrix)
            case "m" | "l" | "c": path += operands
            case "re":
                x, y, width, height = operands
                path += [x, y, x + width, y + height]
            case "W" | "W*": clip = common(clip, box_round(path, matrix))
            case "Do": cover(common(clip, box_round([0, 0, 1, 1], matrix)))
            case "f":
                cover(common(clip, box_round(path, matrix)))
                path = []
            # Chromium fills by this other rule only for a frame, which is hollow.
            case "n" | "S" | "f*": path = []
            case "BT": pieces.append([])
            case "Tf": (text_of, width_of), size = fonts[operands[0]], operands[1]
            case "Tm": line = operands
            case "Td": line = times((1, 0, 0, 1, *operands), line)
            case "Tj":
                x = 0
                for glyph in (int(it, 16) for it in re.findall(r"\w{4}", operands[0])):
                    start, x = x, x + width_of(glyph) * size
                    box = box_round([start, -0.1 * size, x, 0.7 * size], times(line, matrix))
                    is_whole = all(abs(a - b) < 0.5 for a, b in zip(box, common(box, clip)))
                    pieces[-1].append({"box": box, "text": text_of[glyph] if is_whole else SPOILED})
            case "ET":
                cover(box_round([n for it in pieces[-1] for n in it["box"]], UNMOVED))
                letters += pieces[-1]
        operands = []

    return run_together(pieces)
