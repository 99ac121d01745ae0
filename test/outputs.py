#!/usr/bin/env python3
"""Checks which files pack replaces, through real links, pipes and descriptors."""
import os
import subprocess

SURVEY = b"well,radius,depth,east,north,elevation\nA,2,0,0,0,0\nA,,900,0,0,-900\n"


def read(path):
    with open(path, "rb") as file:
        return file.read()


def save(path, contents):
    with open(path, "wb") as file:
        file.write(contents)


def shell(line):
    return subprocess.run(["bash", "-c", line], capture_output=True)


def check_refusal(line, name):
    before = read("out"), os.stat("out").st_mtime_ns, sorted(os.listdir())
    done = shell(line)
    message = f"oldbores: {name}: it isn't a packed file, so pack won't replace it\n"
    assert (done.returncode, done.stdout, done.stderr.decode()) == (1, b"", message), (line, done)
    assert (read("out"), os.stat("out").st_mtime_ns, sorted(os.listdir())) == before, line


save("out", SURVEY)
check_refusal('cat out | "$PROGRAM" pack /dev/stdin -o out', "out")
