#!/usr/bin/env python3
"""Checks that the same files and seed still give the same report, to the byte.

A change that's meant to take the search another way has to replace the digests.
"""
import hashlib
import os
import subprocess

from wards import WARDS

DIGESTS = {
    "20x28": "06a57a46dd54d6ec",
    "40x35": "94fd5eab32a92c72",
    "60x42": "8d529cba04f7d969",
    "200x365": "fd8af50222c81479",
    "tiny": "40fb7ca35bcc685b",
    "long": "c09b3358fb37dfd7",
    "crowd": "7b71775a7eabaf32",
    "6-shifts": "aefc0e23899fb959",
    "20-shifts": "4cec137c56c6338b",
    "heavy": "daf127d4abc8c568",
}

MEND_DIGESTS = {
    "20x28": "1d16e69a286c6a8c",
    "40x35": "ae5b6d2018b21201",
    "60x42": "c7a708ecd6098fc0",
    "200x365": "2fe94a8bfb481208",
    "tiny": "20312b9084b988a9",
    "long": "6ddf00e9c6d0a6d9",
    "crowd": "d8814e41ee4560df",
    "6-shifts": "bad6e5d706351b7a",
    "20-shifts": "c146f271ee986895",
    "heavy": "9fea521398875e84",
}


def run(*options):
    command = [os.environ["PROGRAM"], "ward", "--moves", "100000", *options]
    return subprocess.run(command, check=True, stdout=subprocess.PIPE).stdout


found, mends = {}, {}
for name, text in WARDS.items():
    with open("ward", "w") as file:
        file.write(text)
    first = run()
    with open("report", "wb") as file:
        file.write(first)
    found[name] = hashlib.sha256(first + run("--start", "report", "--seed", "2")).hexdigest()[:16]

    with open("ward", "a") as file:
        file.write("leave P0 4-7\n")
    mends[name] = hashlib.sha256(run("--mend", "report", "--from", "3")).hexdigest()[:16]

assert found == DIGESTS, found
assert mends == MEND_DIGESTS, mends
