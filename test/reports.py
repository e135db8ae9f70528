#!/usr/bin/env python3
"""Checks that the same files and seed still give the same report, to the byte.

A change that's meant to take the search another way has to replace the digests.
"""
import hashlib

from program import run
from ward_model import ward_text
from wards import WARDS

DIGESTS = {
    "20x28": "06a57a46dd54d6ec",
    "40x35": "94fd5eab32a92c72",
    "60x42": "8d529cba04f7d969",
    "200x365": "fd8af50222c81479",
    "tiny": "40fb7ca35bcc685b",
    "long": "c09b3358fb37dfd7",
    "crowd": "7b71775a7eabaf32",
    "6-shifts": "aefc0e23899fb959",
    "20-shifts": "4cec137c56c6338b",
    "heavy": "daf127d4abc8c568",
}

MEND_DIGESTS = {
    "20x28": "1d16e69a286c6a8c",
    "40x35": "ae5b6d2018b21201",
    "60x42": "c7a708ecd6098fc0",
    "200x365": "2fe94a8bfb481208",
    "tiny": "20312b9084b988a9",
    "long": "6ddf00e9c6d0a6d9",
    "crowd": "d8814e41ee4560df",
    "6-shifts": "bad6e5d706351b7a",
    "20-shifts": "c146f271ee986895",
    "heavy": "9fea521398875e84",
}


def report(ward, *options, **roster):
    return run(ward, "--moves", 100_000, *options, **roster).report


def digest(text):
    return hashlib.sha256(text.encode()).hexdigest()[:16]


found, mends = {}, {}
for name, ward in WARDS.items():
    text = ward_text(ward)
    first = report(text)
    found[name] = digest(first + report(text, "--seed", 2, start=first))
    mends[name] = digest(report(text + "leave P0 4-7\n", "--from", 3, mend=first))

assert found == DIGESTS, found
assert mends == MEND_DIGESTS, mends
