"""Times builds on the survey that valley.stet prints, and checks that they print the same.

    python3 bench/time.py SURVEY PROGRAM...
"""
import hashlib
import os
import subprocess
import sys
import time
from statistics import median

APPROACH = "--from 254100,9312470 --to 256899,9312540 --height 1453 --width 60 --slope 5 --splay 10"
RUNS = int(os.environ.get("RUNS", 9))


def run(command):
    """Returns the seconds, CPU seconds and megabytes that one run took, with its output thrown away."""
    start = time.perf_counter()
    child = subprocess.Popen(command, stdout=subprocess.DEVNULL, stderr=subprocess.DEVNULL)
    usage = os.wait4(child.pid, 0)[2]
    return time.perf_counter() - start, usage.ru_utime + usage.ru_stime, usage.ru_maxrss / 1000


def digest(command):
    child = subprocess.Popen(command, stdout=subprocess.PIPE, stderr=subprocess.STDOUT)
    return hashlib.file_digest(child.stdout, "sha1").hexdigest()[:8], child.wait()


survey, *programs = sys.argv[1:]
obstacles = ["obstacles", survey, *APPROACH.split()]
commands = {
    "obstacles": obstacles,
    "--cells": obstacles + ["--cells"],
    "jobs": ["jobs", *obstacles[1:]],
    "ground": ["ground", survey],
}
for name, arguments in commands.items():
    answers = set()
    for program in programs:
        answer = digest([program, *arguments])
        answers.add(answer)
        seconds, cpu, megabytes = zip(*(run([program, *arguments]) for _ in range(RUNS)))
        print(f"{name:10} {median(seconds):6.3f} s {median(cpu):6.3f} s CPU {max(megabytes):5.0f} MB  {answer[0]}  {program}")
    assert len(answers) == 1, "the programs disagree"
