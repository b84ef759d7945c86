#!/usr/bin/env python3
"""Runs each command on a file of 500,000 settings and a chain of 20,000 sections."""
import hashlib
import os
import subprocess
from pathlib import Path

SECTIONS = 20_000


def run(*arguments, settings=""):
    command = [os.environ["PROGRAM"], *arguments]
    return subprocess.run(command, input=settings, stdout=subprocess.PIPE, text=True, check=True).stdout


def section(n):
    header, body = f"# BEGIN managed-section s{n} after=s{n + 1}", f"own{n} = 1\ncommon = 1"
    checksum = hashlib.sha256(f"{header}\n{body}".encode()).hexdigest()[:16]
    return f"{header} sum={checksum}\n{body}\n# END managed-section s{n}\n"


# The sections start in the opposite of the order that they ask for.
outside = "".join(f"key{n} = {n}\n" for n in range(500_000))
Path("conf").write_text(outside + "".join(map(section, range(SECTIONS))))

settings = "".join(f"new{n} = {n}\n" for n in range(100_000))
run("set", "conf", "big", settings=settings)
run("check", "conf")
assert run("show", "conf", "big") == settings
assert run("list", "conf").split() == [f"s{n}" for n in reversed(range(SECTIONS))] + ["big"]
run("remove", "conf", "big")
assert Path("conf").read_text() == outside + "".join(map(section, reversed(range(SECTIONS))))
