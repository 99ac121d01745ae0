"""What the scripts in this folder share. Each of them starts in an empty folder."""
import os
import subprocess

HEADER = "well,radius,depth,east,north,elevation\n"
ANGLES_HEADER = "well,depth,inclination,azimuth\n"


def read(path):
    with open(path, "rb") as file:
        return file.read()


def save(path, contents):
    with open(path, "wb") as file:
        file.write(contents)


def save_csv(path, header, lines):
    with open(path, "w", encoding="utf-8") as file:
        file.write(header)
        file.writelines(lines)


def metres(millimetres):
    return f"{millimetres / 1000:.3f}"


def station_line(name, radius, station, spelled=metres):
    """The station is a depth, an east, a north and an elevation."""
    return ",".join([name, *map(spelled, [radius, *station])]) + "\n"


def attempt(*arguments, cores=4, input=None):
    """Runs the program, and returns how it ended and the bytes that it printed."""
    command = [os.environ["PROGRAM"], *arguments]
    environment = {**os.environ, "STET_CORES": str(cores)}
    return subprocess.run(command, env=environment, input=input, capture_output=True)


def run(*arguments, **options):
    """Returns the standard output of a run that has to succeed."""
    done = attempt(*arguments, **options)
    assert done.returncode == 0, (arguments, done.returncode, done.stderr)
    return done.stdout


def shell(line, check=False):
    command = ["bash", "-o", "pipefail", "-c", line]
    done = subprocess.run(command, capture_output=True)
    assert done.returncode == 0 or not check, done
    return done


def report_rows(within, *options):
    """Searches `field` for `plan.csv`, and returns the words of each row in the report's tables."""
    report = run("near", "field", "plan.csv", "--within", within, *options).decode()
    tables = [part for part in report.split("\n\n") if part.startswith("well ")]
    return [line.split() for table in tables for line in table.splitlines()[1:]]


def figure(cell):
    """Returns a report's length as a count of its last decimal place."""
    return int(cell.replace(".", ""))
