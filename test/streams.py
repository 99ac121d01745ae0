#!/usr/bin/env python3
"""Checks that pipes, devices and the number of cores change nothing, on a file of many blocks."""
from helpers import ANGLES_HEADER, HEADER, read, run, save_csv, shell

BYTE_ORDER_MARK = "\ufeff"


def save_stations(path, rows):
    """Each row is a well's number and a depth."""
    lines = (f"W{n},2,{z},{n * 50 + z % 7}.25,{z * n % 11},{-z}\n" for n, z in rows)
    save_csv(path, BYTE_ORDER_MARK + HEADER, lines)


def report(rows):
    save_stations("other.csv", rows)
    run("pack", "other.csv", "-o", "other")
    return run("near", "other", "plan.csv", "--within", "1e9")


def check_outputs(surveys, packed_file):
    """However the output is named, and whatever else leads to it, it gets the file and no more."""
    for name, streams in [
        ("/dev/stdout", ""),
        ("/dev/stdout", "2>&1"),
        ("/dev/fd/1", ""),
        ("/dev/stderr", "2>&1"),
        ("/dev/stderr", "2>&1 >/dev/null"),
        ("/dev/fd/3", "3>&1"),
    ]:
        for sink in ["> sent", "| cat > sent"]:
            line = f'{{ "$PROGRAM" pack {surveys} -o {name} {streams}; }} 2> warned {sink}'
            shell(line, check=True)
            assert read("sent") == read(packed_file), line


by_well = [(n, z) for n in range(1500) for z in range(0, 30 * (n % 300 + 1), 30)]
save_stations("wells.csv", by_well)
save_stations("plan.csv", by_well[1000:1030])
packed = run("pack", "wells.csv", "-o", "field")
assert packed.startswith(b"Packed 1495 surveyed and 5 unsurveyed wells"), packed

assert run("pack", "wells.csv", "-o", "/dev/null") == packed
assert run("pack", "wells.csv", "-o", "one core", cores=1) == packed
assert read("one core") == read("field")
check_outputs("wells.csv", "field")

expected = run("near", "field", "plan.csv", "--within", "1e9")
assert b"1495 of 1495" in expected
assert run("near", "field", "plan.csv", "--within", "1e9", cores=1) == expected
assert run("near", "/dev/stdin", "plan.csv", "--within", "1e9", input=read("field")) == expected
assert run("near", "field", "/dev/stdin", "--within", "1e9", input=read("plan.csv")) == expected

run("pack", "/dev/stdin", "-o", "piped", input=read("wells.csv"))
assert run("near", "piped", "plan.csv", "--within", "1e9") == expected
assert report(sorted(by_well, key=lambda row: row[1])) == expected

# Nor do they change what's packed from angles.
save_stations("starts.csv", [(n, 0) for n in range(1500)])
angles = (f"W{n},{z},{z / 100},{n % 360}\n" for n, z in by_well)
save_csv("angles.csv", BYTE_ORDER_MARK + ANGLES_HEADER, angles)

bent = run("pack", "starts.csv", "-o", "bent", "--angles", "angles.csv")
assert bent.startswith(b"Packed 1495 surveyed and 5 unsurveyed wells"), bent
assert run("pack", "starts.csv", "-o", "/dev/stdout", "--angles", "angles.csv") == read("bent")
run("pack", "starts.csv", "-o", "piped", "--angles", "/dev/stdin", input=read("angles.csv"), cores=1)
assert read("piped") == read("bent")

# Each of these wells gets a warning, which never becomes part of the packed file.
save_stations("deep.csv", [(n, z) for n in range(20_000) for z in [n + 1, n + 31]])
warnings = sorted(f"oldbores: W{n} has no survey above depth {n + 1}.000\n" for n in range(20_000))
for name in ["deep", "/dev/null", "/dev/stdout"]:
    shell(f'"$PROGRAM" pack deep.csv -o {name} > sent 2> warned', check=True)
    assert read("warned").decode() == "".join(warnings), name
assert read("sent") == read("deep")
check_outputs("deep.csv", "deep")

# Nor does a warning that can't be written change the exit code.
for streams in ["2> /dev/full", "2>&-", "2>&1 > /dev/null | true"]:
    shell(f'{{ "$PROGRAM" pack deep.csv -o deep {streams}; }} > sent', check=True)
