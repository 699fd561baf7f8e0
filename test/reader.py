"""Reads and checks a stitch file. It's written from FORMAT.md, and shares nothing with the program."""
import io
import struct
import zlib
from collections import namedtuple
from pathlib import Path

STITCH, SEQUIN, JUMP, CUT, COLOR = range(5)
BASTING = 0

# A whole design has None for half_hoop.
Header = namedtuple("Header", "jump_limit half_hoop center counts bounds thread_use")

# `at` is a place on the whole design. `step` is the stitch that leads there, or None after a jump.
Hole = namedtuple("Hole", "at step thread has_sequin")


def read(path):
    """Returns a file's header and its holes."""
    data = Path(path).read_bytes()
    assert zlib.crc32(data[:-4]) == int.from_bytes(data[-4:], "little")
    body = io.BytesIO(data[:-4])
    header = read_header(body)
    records = body.read()
    check_records(records, header)
    holes = holes_of(records, header.center)
    assert header.counts == tuple(records[::3].count(kind) for kind in range(5))
    assert header.bounds == bounds_of(holes, header.center)
    return header, holes


def read_header(body):
    def fields(layout):
        return struct.unpack("<" + layout, body.read(struct.calcsize("<" + layout)))

    signature, version, jump_limit, has_hoop = fields("4sBHB")
    assert (signature, version) == (b"STCH", 1) and has_hoop in (0, 1)
    half_hoop, center = (fields("HH"), fields("hh")) if has_hoop else (None, (0, 0))
    (thread_count,) = fields("H")
    for _ in range(thread_count):
        _, name_size = fields("3sB")
        fields(f"{name_size}s")
    return Header(jump_limit, half_hoop, center, fields("5Q"), fields("4h"), fields(f"{thread_count + 1}Q"))


def check_records(records, header):
    """Checks that the needle stays in its hoop, and that long jumps and color changes have cuts."""
    half_hoop = header.half_hoop
    x = y = last_x = last_y = 0
    is_cut = False
    for kind, dx, dy in struct.iter_unpack("Bbb", records):
        if kind == CUT:
            is_cut = True
        elif kind == COLOR:
            assert is_cut and header.thread_use[dx] > 0
        else:
            x, y = x + dx, y + dy
            assert half_hoop is None or (abs(x) <= half_hoop[0] and abs(y) <= half_hoop[1])
            if kind == JUMP:
                assert is_cut or (x - last_x) ** 2 + (y - last_y) ** 2 <= header.jump_limit**2
            else:
                last_x, last_y, is_cut = x, y, False


def holes_of(records, center):
    (x, y), previous, holes = center, None, []
    for kind, dx, dy in struct.iter_unpack("Bbb", records):
        if kind == COLOR:
            thread = dx
        elif kind != CUT:
            x, y = x + dx, y + dy
            if kind != JUMP:
                step = (dx, dy) if previous in (STITCH, SEQUIN) else None
                holes.append(Hole((x, y), step, thread, kind == SEQUIN))
        previous = kind
    return holes


def bounds_of(holes, center):
    xs, ys = [hole.at[0] for hole in holes], [hole.at[1] for hole in holes]
    return (min(xs) - center[0], min(ys) - center[1], max(xs) - center[0], max(ys) - center[1])
