#!/usr/bin/env python3
"""Checks which files pack replaces, through real links, pipes and descriptors."""
import os
import subprocess

from helpers import HEADER, read, save, shell

SURVEY = (HEADER + "A,2,0,0,0,0\nA,,900,0,0,-900\n").encode()


def check_refusal(line, name):
    before = read("out"), os.stat("out").st_mtime_ns, sorted(os.listdir())
    done = shell(line)
    message = f"oldbores: {name}: it isn't a packed file, so pack won't replace it\n"
    assert (done.returncode, done.stdout, done.stderr.decode()) == (1, b"", message), (line, done)
    assert (read("out"), os.stat("out").st_mtime_ns, sorted(os.listdir())) == before, line


save("out", SURVEY)
check_refusal('cat out | "$PROGRAM" pack /dev/stdin -o out', "out")

# However a file is reached, it's replaced only if it's empty or a packed one.
save("wells.csv", SURVEY)
assert shell('"$PROGRAM" pack wells.csv -o field').returncode == 0
packed = read("field")
os.symlink("out", "link")
os.symlink("link", "chain")
for name, streams in [
    ("out", ""),
    ("link", ""),
    ("chain", ""),
    ("out", ">> out"),
    ("/dev/fd/3", "3< out"),
    ("/dev/fd/3", "3>> out"),
    ("/dev/stdin", "< out"),
]:
    line = f'"$PROGRAM" pack wells.csv -o {name} {streams}'
    for contents in [SURVEY, b"\n", b"OLDBOR", bytes(4096)]:
        save("out", contents)
        check_refusal(line, name)
    for contents in [b"", b"OLDBORE", packed + b"damaged"]:
        save("out", contents)
        assert shell(line).returncode == 0 and read("out") == packed, line

# A standard stream is only added to.
for name, stream in [("/dev/stdout", 1), ("/dev/fd/1", 1), ("/dev/stderr", 2)]:
    save("out", SURVEY)
    assert shell(f'"$PROGRAM" pack wells.csv -o {name} {stream}>> out').returncode == 0, name
    assert read("out") == SURVEY + packed, name

# A file that's saved while pack is reading is kept too. The blank row is more than a pipe holds.
for name, streams in [("out", ""), ("/dev/fd/3", "3< out")]:
    save("out", b"")
    line = f'"$PROGRAM" pack /dev/stdin -o {name} {streams}'
    pipes = dict.fromkeys(["stdin", "stdout", "stderr"], subprocess.PIPE)
    with subprocess.Popen(["bash", "-c", line], **pipes) as packing:
        packing.stdin.write(SURVEY + b" " * 4_000_000)
        packing.stdin.flush()
        save("out", SURVEY)
        printed, _ = packing.communicate()
    assert (packing.returncode, printed, read("out")) == (1, b"", SURVEY), line
