"""Writes a dump of prose and mail, and a list of 500 rare fragments that are in it.

Some documents are copies, replies quote earlier mail, and a few footers come up again and again.

Usage: make_dump.py FOLDER [MB]. It makes FOLDER/dump and FOLDER/fragments.
"""
import itertools
import os
import random
import sys

folder = sys.argv[1]
dump_bytes = int(sys.argv[2] if len(sys.argv) > 2 else 60) * 1_000_000
rng = random.Random(1)

LETTERS = "etaoinshrdlcumwfgypbvkjxqz"
LETTER_WEIGHTS = [127, 91, 82, 75, 70, 67, 63, 61, 60, 43, 40, 28, 28, 24, 24, 22, 20, 20, 19, 15,
                  10, 8, 2, 2, 1, 1]
WORDS = "the of and to a in that is was for it with as on be by at".split() + [
    "".join(rng.choices(LETTERS, LETTER_WEIGHTS, k=rng.randint(3, 10))) for _ in range(30_000)
]
WORD_WEIGHTS = list(itertools.accumulate(1 / (rank + 2) for rank in range(len(WORDS))))
codes = []


def sentence():
    words = rng.choices(WORDS, cum_weights=WORD_WEIGHTS, k=rng.randint(5, 20))
    if rng.random() < 0.1:
        codes.append("%s-%06d" % ("".join(rng.choices("ABCDEFGH", k=3)), rng.randrange(10**6)))
        words.insert(rng.randrange(len(words)), codes[-1])
    text = " ".join(words)
    return text[0].upper() + text[1:] + "."


def prose(size):
    lines = []
    while size > 0:
        lines.append(" ".join(sentence() for _ in range(rng.randint(1, 4))) + "\n")
        size -= len(lines[-1])
    return "".join(lines)


footers = ["-- \n" + prose(200) for _ in range(12)]
texts, mail, total = [], [], 0
while total < dump_bytes:
    kind = rng.random()
    if texts and kind < 0.1:
        text = rng.choice(texts)
    elif kind < 0.11:
        text = prose(rng.randint(20_000, 400_000)) + rng.choice(footers)
    elif kind < 0.41:
        earlier = rng.choice(mail)[:4000] if mail else ""
        quoted = "".join("> " + line for line in earlier.splitlines(True))
        text = "Subject: " + sentence() + "\n\n" + prose(rng.randint(200, 1500)) + quoted
        text += "\n" + rng.choice(footers)
        mail.append(text)
    else:
        text = prose(rng.randint(500, 5000)) + rng.choice(footers)

    name = f"{folder}/dump/{len(texts) // 500:03}/{len(texts):06}.txt"
    os.makedirs(os.path.dirname(name), exist_ok=True)
    with open(name, "w") as file:
        file.write(text)
    texts.append(text)
    total += len(text)

with open(f"{folder}/fragments", "w") as file:
    file.writelines(code[1:] + "\n" for code in rng.sample(codes, 500))
print(len(texts), "documents,", total, "bytes")
