#!/usr/bin/env python3
"""Runs the built tool, $PROGRAM, over real sockets: on the demo's town, and on a whole city."""
import os
import pathlib
import re
import subprocess
import sys
import threading
import time

sys.dont_write_bytecode = True
project = pathlib.Path(__file__).resolve().parent.parent
sys.path.insert(0, str(project / "demo"))
from servers import Town, quayside, serving


def report(town, exit_code, *arguments):
    with serving(town) as environment:
        command = [os.environ["PROGRAM"], *arguments]
        run = subprocess.run(command, env=environment, capture_output=True, text=True, timeout=300)
    assert (run.returncode, run.stderr) == (exit_code, ""), (run.returncode, run.stderr)
    return run.stdout


def test_demo():
    text = report(quayside(), 1, "12 Quay Street")
    assert "Stretch A, likely: MH3 to MH7, 214 m along P3, P4, P5, P6\n" in text, text
    assert "1. Stretch A: open MH5 (Rope Walk, north end).\n" in text, text
    assert "MH21, by P21: unexplored" in text, text


def test_second_run():
    text = report(quayside(), 1, "12 Quay Street", "--full", "MH5", "--no-access", "MH6")
    assert "WHAT THE CREW FOUND\nMH5: full\nMH6: no access\n\n" in text, text
    assert "Stretch A, likely: MH5 to MH7, 113 m along P5, P6\n" in text, text
    assert "1. Stretch A: open MH7 (Rope Walk at Dock Road), and work from there.\n" in text, text


def test_short_report():
    text = report(quayside(), 1, "12 Quay Street", "--short")
    assert "1 more stretch isn't shown, and the blockage may be in it.\n" in text, text
    assert "1. Stretch A: open MH5 (Rope Walk, north end).\n\n" in text, text
    assert "MH21, by P21: unexplored" in text and "SENSORS" not in text, text


def test_readme():
    """Each example prints just what README.md shows, apart from the cuts that it marks."""
    example = r"demo/servers.py out/which-manhole (.*?)\n.*?```text\n(.*?)```"
    examples = re.findall(example, (project / "README.md").read_text(), re.DOTALL)
    assert len(examples) == 3, examples
    for arguments, shown in examples:
        text = report(quayside(), 1, *arguments.split())
        assert re.fullmatch(r"(.*\n)+".join(map(re.escape, shown.split("[...]\n"))), text), text


class CountingTown(Town):
    """Answers slowly, and counts how many requests it has at once."""

    lock = threading.Lock()
    active = most_active = 0

    def answer(self, path, query):
        with self.lock:
            self.active += 1
            self.most_active = max(self.most_active, self.active)
        time.sleep(0.05)
        with self.lock:
            self.active -= 1
        return super().answer(path, query)


def test_a_few_requests_at_a_time():
    town = CountingTown()
    town.add_manhole("F", None, 12, 9)
    for n in range(20):
        town.add_manhole(f"M{n}", None, 12, 9)
        town.add_pipe(f"P{n}", "F", f"M{n}", 50)
    report(town, 0, "--manhole", "F")
    assert 2 <= town.most_active <= 4, town.most_active


def test_city(size=5000):
    """A trunk sewer of this many manholes, each with a side branch that has a sensor."""
    town = Town()
    blocked = size - 10
    for n in range(size):
        town.add_manhole(f"T{n}", None, 12, 9)
        town.add_manhole(f"S{n}", None, 12, 9)
        town.add_pipe(f"B{n}", f"S{n}", f"T{n}", 20)
        town.add_sensor(f"L{n}", f"S{n}", 12 if n <= blocked else 9.1, "m", "above_datum")
        if n > 0:
            town.add_pipe(f"P{n - 1}", f"T{n - 1}", f"T{n}", 50)
    options = ["--manhole", "T0", "--reach", str(size), "--time-limit", "2m"]
    text = report(town, 0, *options)
    assert f"Stretch A, likely: T{blocked} to T{blocked + 1}, 50 m along P{blocked}\n" in text
    assert text.count(", likely:") == 1

    # Each pipe of the trunk is a stretch, and those above Stretch A join it to the flood.
    text = report(town, 0, *options, "--short")
    assert f"Stretch A, likely: T{blocked} to T{blocked + 1}, 50 m along P{blocked}\n" in text
    assert f"\n{size - 2} more stretches aren't shown" in text
    assert text.count("  gravity  ") == blocked + 1

    looks = [f"--full=T{n}" if n <= blocked else f"--low=T{n}" for n in range(size)]
    text = report(town, 0, *options, *looks, *(f"--no-access=S{n}" for n in range(size)))
    assert f"Stretch A, likely: T{blocked} to T{blocked + 1}, 50 m along P{blocked}\n" in text
    assert text.count("ruled out:") == blocked


def test_forked_city(size=5000):
    """Each manhole of the trunk has a dry overflow, and the last but one was found full."""
    town = Town()
    for n in range(size):
        town.add_manhole(f"T{n}", None, 12, 9)
        town.add_manhole(f"X{n}", None, 12, 9, outfall=True)
        town.add_pipe(f"Q{n}", f"T{n}", f"X{n}", 20)
        town.add_sensor(f"L{n}", f"X{n}", 9.1, "m", "above_datum")
        if n > 0:
            town.add_pipe(f"P{n - 1}", f"T{n - 1}", f"T{n}", 50)
    town.add_pipe("twin", "T0", "T1", 50)
    full = f"T{size - 2}"
    options = ["--manhole", "T0", "--reach", str(size), "--time-limit", "2m", "--full", full]
    text = report(town, 0, *options)
    assert text.count(", unlikely: T0 to T1, ") == text.count(f"Below: {full} was found full.") == 2


test_demo()
test_second_run()
test_short_report()
test_readme()
test_a_few_requests_at_a_time()
test_city()
test_forked_city()
