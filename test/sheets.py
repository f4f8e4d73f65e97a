"""Reads back the lines that Chromium has drawn in a PDF."""
import collections
import re
import zlib

# Its colour is as CSS writes it, and its points are in 72nds of an inch from the sheet's corner.
Path = collections.namedtuple("Path", "colour is_filled points")


def sheets_of(pdf):
    """The paths on each sheet, in the order that they're painted."""
    numbers = re.findall(rb"/Type /Page\n.*?/Contents (\d+) 0 R", pdf, re.S)
    starts = [pdf.index(b" stream\n", pdf.index(b"\n%s 0 obj\n" % it)) + 8 for it in numbers]
    return [paths_in(zlib.decompressobj().decompress(pdf[it:]).decode("latin-1")) for it in starts]


def paths_in(commands):
    paths, points, saved = [], [], []
    matrix, colour = (1, 0, 0, 1, 0, 0), None
    for line in commands.splitlines():
        *operands, operator = line.split() or [""]
        a, b, c, d, e, f = matrix
        if operator == "q":
            saved.append((matrix, colour))
        elif operator == "Q":
            matrix, colour = saved.pop()
        elif operator == "cm":
            p, q, r, s, x, y = map(float, operands)
            matrix = (
                p * a + q * c, p * b + q * d, r * a + s * c, r * b + s * d,
                x * a + y * c + e, x * b + y * d + f,
            )
        elif operator == "rg":
            colour = "#" + "".join(f"{round(float(it) * 255):02x}" for it in operands[-3:])
        elif operator in ["m", "l", "c"]:
            x, y = map(float, operands[-2:])
            points.append((x * a + y * c + e, x * b + y * d + f))
        elif operator in ["S", "f", "f*", "n"]:
            if points and operator != "n":
                paths.append(Path(colour, operator != "S", points))
            points = []
    return paths
