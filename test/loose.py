#!/usr/bin/env python3
"""Compares the loose searches of the built program, $PROGRAM, with regular expressions."""
import os
import random
import re
import subprocess

PROGRAM = os.environ["PROGRAM"]
SPACES = " \t\n\v\f\r\xa0"
SPACE_RUN = f"[{SPACES}]+"
MARKS = ["'‘’", '"“”', "-\u2010\u2011\u2012\u2013\u2014\u2212"]
GROUPS = MARKS + ["kK\u212a", "sSſ", "ßẞ", "σςΣ", "дДᲁ"]
rng = random.Random(1)


def alike(character):
    return next((group for group in GROUPS if character in group), character + character.swapcase())


def respell(text):
    """Returns one of the texts that match this one."""
    text = re.sub(SPACE_RUN, lambda _: "".join(rng.choices(SPACES, k=rng.randint(1, 3))), text)
    return "".join(rng.choice(alike(character)) for character in text)


def make_dump():
    """Returns each document's bytes by its name."""
    letters = "etaoinsk" * 4 + "üßσжд字'\"-"
    words = ["".join(rng.choices(letters, k=rng.randint(1, 7))) for _ in range(2000)]
    texts = [" ".join(rng.choices(words, k=rng.randrange(2000))) for _ in range(300)]
    texts = [respell(text) if rng.random() < 0.3 else text for text in texts]
    texts.append(" ".join(respell("free software foundation") for _ in range(5000)))
    texts.append("lose" + "".join(rng.choices(SPACES, k=2_000_000)) + "AB-1042")
    os.mkdir("dump")
    documents = {}
    for number, text in enumerate(texts):
        name, at = f"dump/{number:03}", rng.randrange(len(text.encode()) + 1)
        junk = rng.randbytes(3) if number < 300 else b""
        documents[name] = text.encode()[:at] + junk + text.encode()[at:]
        with open(name, "wb") as file:
            file.write(documents[name])
    return documents


def expected_lines(documents, fragment):
    def one_of(characters):
        return b"(?:" + b"|".join(re.escape(each.encode()) for each in set(characters)) + b")"

    fragment = re.sub(SPACE_RUN, " ", fragment)
    steps = [one_of(SPACES if each == " " else alike(each)) for each in fragment]
    for place in range(1, len(fragment) - 1):
        steps[place] += b"+" if fragment[place] == " " else b""
    pattern = re.compile(b"(?=(" + b"".join(steps) + b"))")
    return "".join(
        f"{name}:{match.start()}: [{re.sub(SPACE_RUN, ' ', match[1].decode())}]\n"
        for name, text in documents.items()
        for match in pattern.finditer(text)
    ).encode()


def run(*arguments):
    result = subprocess.run([PROGRAM, *arguments], capture_output=True)
    return result.returncode, result.stdout


documents = make_dump()
assert run("build", "-i", "index", "dump")[0] == 0
fragments = ["e", " k", "s ", "t e", "free software foundation", "lose ab-1042", "absent", "dump/"]
for size in [3, 6, 12, 200] * 3:
    text = rng.choice([text for text in documents.values() if 2000 < len(text) < 50_000])
    at = rng.randrange(1000)
    parts = re.split("[\0\ufffd]", text[at : at + size + 4].decode(errors="replace"))
    fragments.append(max(parts, key=len))

for fragment in fragments:
    expected = expected_lines(documents, fragment)
    code = 0 if expected else 1
    for memory in ["64K", "512M"]:
        found = run("search", "-i", "index", "-l", "-m", memory, "-C", "0", "--", respell(fragment))
        assert found == (code, expected), fragment
    counted = run("search", "-i", "index", "-l", "-c", "--", fragment)
    assert counted == (code, b"%d\n" % expected.count(b"\n")), fragment
