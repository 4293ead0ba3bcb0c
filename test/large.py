#!/usr/bin/env python3
"""Runs the built program, $PROGRAM, on far more text than its budget, and checks what it makes.

The optional argument is the size of the dump in MB.
"""
import filecmp
import os
import random
import struct
import subprocess
import sys

PROGRAM = os.environ["PROGRAM"]
MB = 1 << 20
dump_bytes = int(sys.argv[1] if len(sys.argv) > 1 else 3) * MB
rng = random.Random(1)


def make_dump():
    """Returns each document's text by its name. There's prose, quotation, duplicates and junk."""
    words = [bytes(rng.choices(b"etaoinshrdlu", k=rng.randint(1, 9))) for _ in range(3000)]
    texts, total = [b"", bytes(100_000), b"ab" * 50_000, rng.randbytes(100_000)], 0
    while total < dump_bytes:
        text = b" ".join(rng.choices(words, k=rng.randrange(4000)))
        text += b" REF-%05d\n" % rng.randrange(100_000) + rng.choice(texts)[-2000:]
        texts.append(rng.choice(texts) if rng.random() < 0.05 else text)
        total += len(texts[-1])

    documents = {f"dump/{i // 500:04}/{i:07}": text for i, text in enumerate(texts)}
    for name, text in documents.items():
        os.makedirs(os.path.dirname(name), exist_ok=True)
        with open(name, "wb") as file:
            file.write(text)
    return documents


def run(*arguments):
    return subprocess.run([PROGRAM, *arguments], stdout=subprocess.PIPE)


def check_suffix_array(documents):
    """It's right if it has each position once, in order by first byte and then the next's rank."""
    with open("tight/suffixes.idx", "rb") as file:
        content = b"".join(block[:-4] for block in iter(lambda: file.read(4096), b""))
    end, document_count, count = struct.unpack("<3Q", content[-24:])
    assert (document_count, count) == (len(documents), sum(map(len, documents.values())))
    table = struct.unpack_from(f"<{2 * document_count}Q", content, end + 8)
    width, array_start = (end.bit_length() + 7) // 8, end + 8 + 16 * document_count

    def positions():
        for at in range(array_start, array_start + count * width, width):
            yield int.from_bytes(content[at : at + width], "little")

    # A document's end comes before every suffix, and before the ends of later documents.
    ranks = memoryview(bytearray(8 * (end + 1))).cast("q")
    for rank, position in enumerate(positions(), 1):
        ranks[position] = rank
    for number, text in enumerate(documents.values()):
        start, stop = table[2 * number : 2 * number + 2]
        assert content[start:stop] == text and all(ranks[start:stop])
        ranks[stop] = number - document_count

    previous = (-1, 0)
    for position in positions():
        key = (content[position], ranks[position + 1])
        assert previous < key, position
        previous = key


def check_search(documents, fragment):
    expected = []
    for name, text in documents.items():
        at = text.find(fragment)
        while at >= 0:
            expected.append([name.encode(), b"%d" % at])
            at = text.find(fragment, at + 1)

    result = run("search", "-i", "tight", "-m", "1M", "-C", "2", "--", fragment)
    assert result.returncode == (0 if expected else 1), fragment
    assert [line.split(b":")[:2] for line in result.stdout.splitlines()] == expected, fragment


documents = make_dump()
assert run("build", "-i", "tight", "-m", "1M", "dump").returncode == 0
for memory in ["24M", "1T"]:
    assert run("build", "-i", "roomy", "-m", memory, "dump").returncode == 0
    assert filecmp.cmp("tight/suffixes.idx", "roomy/suffixes.idx", shallow=False), memory

check_suffix_array(documents)
fragments = [b"e", b"REF-0", b"abab", b"absent", b"dump/"]
texts = [text for text in documents.values() if len(text) > 200]
for _ in range(20):
    text, size = rng.choice(texts), rng.choice([4, 10, 11, 90])
    at = rng.randrange(len(text) - size)
    fragments += [text[at : at + size], text[-3:] + rng.choice(texts)[:3]]
for fragment in fragments:
    if 0 not in fragment:  # An argument can't have a zero byte.
        check_search(documents, fragment)
