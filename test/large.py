#!/usr/bin/env python3
"""Runs each command on a file of 500,000 settings and a chain of 20,000 sections."""
import hashlib
import os
import subprocess
from pathlib import Path
from urllib.parse import quote

SECTIONS = 20_000


def run(*arguments, settings=""):
    command = [os.environ["PROGRAM"], *arguments]
    return subprocess.run(command, input=settings, stdout=subprocess.PIPE, text=True, check=True).stdout


def marked(name, requests, body):
    header = f"# BEGIN managed-section {name} {requests}"
    checksum = hashlib.sha256(f"{header}\n{body}".encode()).hexdigest()[:16]
    return f"{header} sum={checksum}\n{body}\n# END managed-section {name}\n"


def section(n):
    return marked(f"s{n}", f"after=s{n + 1}", f"own{n} = 1\ncommon = 1")


# The sections start in the opposite of the order that they ask for.
outside = "".join(f"key{n} = {n}\n" for n in range(500_000))
Path("conf").write_text(outside + "".join(map(section, range(SECTIONS))))

settings = "".join(f"new{n} = {n}\n" for n in range(100_000))
run("set", "conf", "big", settings=settings)
run("check", "conf")
assert run("show", "conf", "big") == settings
assert run("list", "conf").split() == [f"s{n}" for n in reversed(range(SECTIONS))] + ["big"]
run("rename", "conf", "big", "huge")
assert run("show", "conf", "huge") == settings
run("remove", "conf", "huge")
assert Path("conf").read_text() == outside + "".join(map(section, reversed(range(SECTIONS))))

# In each syntax, every section asks for a heading of its own, and a new one goes in the middle.
lines = "".join(f"key{n} = {n}\n" for n in range(25))
for heading, syntax in [("[h{}]", []), ("Host h{}", ["syntax=ssh"])]:
    blocks = []
    for n in range(SECTIONS):
        requests = " ".join([f"under={quote(heading.format(n))}", *syntax])
        blocks.append(f"{heading.format(n)}\n{lines}" + marked(f"s{n}", requests, f"own = {n}"))
    Path("conf").write_text("".join(blocks))

    options = ["--under", heading.format(SECTIONS // 2), *(f"--{word}" for word in syntax)]
    run("set", "conf", "big", *options, settings=settings)
    assert run("set", "conf", "big", *options, settings=settings) == ""
    run("check", "conf")
    assert run("list", "conf").split().index("big") == SECTIONS // 2 + (0 if syntax else 1)
    run("remove", "conf", "big")
    assert Path("conf").read_text() == "".join(blocks)

# Each of these values is read once, even if it's never closed, and the section goes below them all.
for values in [
    "rows = [\n" + '  ["a", 1]\n' * 500_000 + "]\n",
    "open = [\n" * 500_000,
    "open = ['''\n" * 500_000,
    'open = ["' + '\\"' * 2_000_000 + "\n",
    "hosts =\n" + "  [::1]\n" * 500_000,
    "run = a \\\n" * 500_000 + "\n",
]:
    Path("conf").write_text(f"[db]\n{values}[web]\n")
    run("set", "conf", "pg", "--under", "[db]", settings="pool = 5\n")
    run("check", "conf")
    pg = marked("pg", "under=%5Bdb%5D", "pool = 5")
    assert Path("conf").read_text() == f"[db]\n{values}{pg}[web]\n"

# Every section is lifted past outside lines that agree with it, unless one more line doesn't.
for line, exit_code in [("", 0), (f"own{SECTIONS - 1} = 2\n", 4)]:
    rest = "".join(map(section, range(1, SECTIONS)))
    Path("conf").write_text(section(0) + outside + "common = 1\n" + line + rest)
    result = subprocess.run([os.environ["PROGRAM"], "set", "conf", "new"], input=b"", capture_output=True)
    assert result.returncode == exit_code
    assert Path("conf").read_text().startswith(section(0 if exit_code else SECTIONS - 1))
