#!/usr/bin/env python3
"""Runs the built program, $PROGRAM, on far more text than its budget, and checks what it makes.

The optional arguments are the size of the dump in MB, and the other builds to compare, each as
BUDGET:CORES.
"""
import array
import filecmp
import os
import random
import struct
import subprocess
import sys

PROGRAM = os.environ["PROGRAM"]
MB = 1 << 20
dump_bytes = int(sys.argv[1] if len(sys.argv) > 1 else 3) * MB
other_builds = sys.argv[2:] or ["64K:4", "24M:1", "24M:3", "1T:8"]
rng = random.Random(1)


def make_dump():
    """Returns each document's text by its name. There's prose, quotation, duplicates and junk."""
    words = [bytes(rng.choices(b"etaoinshrdlu", k=rng.randint(1, 9))) for _ in range(3000)]
    texts, total = [b"", bytes(100_000), b"ab" * 50_000, rng.randbytes(100_000)], 0
    while total < dump_bytes:
        text = b" ".join(rng.choices(words, k=rng.randrange(4000)))
        text += b" REF-%05d\n" % rng.randrange(100_000) + rng.choice(texts)[-2000:]
        texts.append(rng.choice(texts) if rng.random() < 0.05 else text)
        total += len(texts[-1])

    documents = {f"dump/{i // 500:04}/{i:07}": text for i, text in enumerate(texts)}
    for name, text in documents.items():
        os.makedirs(os.path.dirname(name), exist_ok=True)
        with open(name, "wb") as file:
            file.write(text)
    return documents


def run(*arguments, cores="4"):
    environment = dict(os.environ, STET_CORES=cores)
    return subprocess.run([PROGRAM, *arguments], capture_output=True, env=environment)


def build(index, memory, cores):
    result = run("build", "-i", index, "-m", memory, "dump", cores=cores)
    assert result.returncode == 0, result.stderr


def check_suffix_array(documents):
    """It's right if it has each position once, in order by first byte and then the next's rank."""
    with open("tight/suffixes.idx", "rb") as file:
        content = b"".join(block[:-4] for block in iter(lambda: file.read(4096), b""))
    end, document_count, count = struct.unpack("<3Q", content[-24:])
    assert (document_count, count) == (len(documents), sum(map(len, documents.values())))
    table = struct.unpack_from(f"<{2 * document_count}Q", content, end + 8)
    width, array_start = (end.bit_length() + 7) // 8, end + 8 + 16 * document_count
    assert width == (4 if dump_bytes > 16 * MB else 3)

    positions = array.array("Q", bytes(8 * count))
    for byte in range(width):
        memoryview(positions).cast("B")[byte::8] = content[array_start + byte : -24 : width]

    # A document's end comes before every suffix, and before the ends of later documents.
    ranks = memoryview(bytearray(8 * (end + 1))).cast("q")
    for rank, position in enumerate(positions, 1):
        ranks[position] = rank
    for number, text in enumerate(documents.values()):
        start, stop = table[2 * number : 2 * number + 2]
        assert content[start:stop] == text and all(ranks[start:stop])
        ranks[stop] = number - document_count

    previous = (-1, 0)
    for position in positions:
        key = (content[position], ranks[position + 1])
        assert previous < key, position
        previous = key


def check_search(documents, fragment, memories=("1M",)):
    expected = []
    for name, text in documents.items():
        at = text.find(fragment)
        while at >= 0:
            expected.append([name.encode(), b"%d" % at])
            at = text.find(fragment, at + 1)

    for memory in memories:
        result = run("search", "-i", "tight", "-m", memory, "-C", "2", "--", fragment)
        assert result.returncode == (0 if expected else 1), fragment
        assert [line.split(b":")[:2] for line in result.stdout.splitlines()] == expected, fragment


def sorts_on_disk(fragment, memory):
    result = run("search", "-i", "tight", "-m", memory, "--scratch", "nowhere", "-C", "0", fragment)
    return result.returncode == 2 and b"nowhere" in result.stderr


documents = make_dump()
build("tight", "1M", "4")
for other in other_builds:
    build("other", *other.split(":"))
    assert filecmp.cmp("tight/suffixes.idx", "other/suffixes.idx", shallow=False), other

check_suffix_array(documents)
assert sorts_on_disk(b"e ", "64K") and not sorts_on_disk(b"e ", "24M")
check_search(documents, b"e ", ["64K", "24M"])
fragments = [b"e", b"REF-0", b"abab", b"absent", b"dump/"]
texts = [text for text in documents.values() if len(text) > 200]
for _ in range(20):
    text, size = rng.choice(texts), rng.choice([4, 10, 11, 90])
    at = rng.randrange(len(text) - size)
    fragments += [text[at : at + size], text[-3:] + rng.choice(texts)[:3]]
for fragment in fragments:
    if 0 not in fragment:  # An argument can't have a zero byte.
        check_search(documents, fragment)
