#!/usr/bin/env python3
"""Runs real installers against each other, and against a writer that ignores the lock."""
import os
import subprocess
import time
from concurrent.futures import ThreadPoolExecutor
from pathlib import Path

PROGRAM = os.environ["PROGRAM"]


def run(*arguments, settings=""):
    return subprocess.run([PROGRAM, *arguments], input=settings, capture_output=True, text=True)


def new_file(folder):
    os.mkdir(folder)
    conf = Path(folder, "conf")
    conf.write_text("top\n")
    return conf


def installers_all_survive():
    conf = new_file("installers")
    count = 40

    def install(n):
        return run("set", conf, f"s{n}", "--before", f"s{n + 1}", "--wait", "5m", settings=f"k{n} = 1")

    with ThreadPoolExecutor(count) as pool:
        for result in pool.map(install, reversed(range(count))):
            assert result.returncode == 0, result

    assert run("list", conf).stdout.split() == [f"s{n}" for n in range(count)]
    assert run("check", conf).returncode == 0
    assert os.listdir(conf.parent) == ["conf"]


def renames_all_survive():
    conf = new_file("renames")
    count = 20
    for n in range(count):
        assert run("set", conf, f"old{n}").returncode == 0

    def rename(n):
        return run("rename", conf, f"old{n // 2}", f"new{n // 2}", "--wait", "5m")

    # Each is run twice at once, and only one of the two has anything to do.
    with ThreadPoolExecutor(2 * count) as pool:
        results = list(pool.map(rename, range(2 * count)))

    assert all(result.returncode == 0 for result in results), results
    assert sum(result.stdout != "" for result in results) == count
    assert run("list", conf).stdout.split() == [f"new{n}" for n in range(count)]


def only_one_of_clashing_installers_wins():
    conf = new_file("clash")

    def install(n):
        return run("set", conf, f"s{n}", "--wait", "5m", settings=f"port = {n}").returncode

    with ThreadPoolExecutor(10) as pool:
        assert sorted(pool.map(install, range(10))) == [0] + [4] * 9


def no_appended_line_is_lost():
    conf = new_file("editor")
    lines = [f"# note {n}" for n in range(500)]

    def append_lines():
        for n, line in enumerate(lines):
            with open(conf, "a") as file:
                file.write(line + "\n")
            time.sleep(n % 10 / 1000)

    def check_codes():
        codes = set()
        while not editor.done():
            codes.add(run("check", conf).returncode)
        return codes

    with ThreadPoolExecutor(2) as pool:
        editor = pool.submit(append_lines)
        checker = pool.submit(check_codes)
        while not editor.done():
            result = run("set", conf, "web", "--wait", "5m", settings=f"time = {time.time()}")
            # Two saves within one swap leave a version set aside, and the tool says where it is.
            assert result.returncode in (0, 10), result
        editor.result()

    is_set_aside = len(os.listdir(conf.parent)) > 1
    assert checker.result() <= ({0, 10} if is_set_aside else {0}), checker.result()
    assert run("check", conf).returncode == (10 if is_set_aside else 0)
    assert run("set", conf, "web").returncode == (10 if is_set_aside else 0)
    kept = {line for file in conf.parent.iterdir() for line in file.read_text().splitlines()}
    assert kept >= set(lines), set(lines) - kept


installers_all_survive()
renames_all_survive()
only_one_of_clashing_installers_wins()
no_appended_line_is_lost()
