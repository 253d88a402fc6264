"""Runs the built program, for the other scripts."""
import collections
import csv
import os
import subprocess

Result = collections.namedtuple("Result", "exit_code output errors")


def run(options, counts="counts", cores=None):
    """Maps the file `districts` to map.png. The options are a list, or a string of words."""
    words = options.split() if isinstance(options, str) else options
    done = subprocess.run(
        [os.environ["PROGRAM"], "districts", counts, "-o", "map.png", *words],
        capture_output=True,
        encoding="utf-8",
        preexec_fn=cores and (lambda: os.sched_setaffinity(0, cores)),
    )
    return Result(done.returncode, done.stdout, done.stderr)


def draw(options, counts="counts", cores=None):
    """Runs a command that has to succeed, and returns what it prints."""
    result = run(options, counts, cores)
    assert result.exit_code == 0, result
    return result.output


def table_in(output):
    """Returns the cells that --table printed, without their headings."""
    return list(csv.reader(output.splitlines()[1:]))


def counted(number, one, many):
    """Words a number as the program's messages should."""
    return f"{number:,} {one if number == 1 else many}"


def for_each_seed(count, check):
    """Returns what `check` does for each seed. A failure says which seed it was."""
    results = []
    for seed in range(count):
        try:
            results.append(check(seed))
        except AssertionError as failure:
            raise AssertionError(f"seed {seed}: {failure}") from failure
    return results
