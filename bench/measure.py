#!/usr/bin/env python3
"""Times builds of the program on the files that make_state.py wrote, and compares what they write.

    bench/measure.py FOLDER RUNS PROGRAM...
"""
import hashlib
import os
import statistics
import subprocess
import sys
import time

OPTIONS = "--lakes lakes.geojson --parks parks.geojson --size 40000 --people-per-dot 5 -o map.png"


def run(program, name):
    """Returns the seconds, the CPU's seconds, the peak in MB and a hash of the output."""
    if os.path.exists("map.png"):
        os.remove("map.png")
    start = time.perf_counter()
    command = [program, f"{name}.geojson", f"{name}.csv"] + OPTIONS.split()
    child = subprocess.Popen(command, stdout=subprocess.PIPE)
    output = hashlib.sha256(child.stdout.read())
    _, status, usage = os.wait4(child.pid, 0)
    seconds = time.perf_counter() - start
    assert status == 0
    with open("map.png", "rb") as file:
        while piece := file.read(1 << 16):
            output.update(piece)
    return seconds, usage.ru_utime + usage.ru_stime, usage.ru_maxrss / 1024, output.hexdigest()


def main():
    runs, programs = int(sys.argv[2]), [os.path.abspath(path) for path in sys.argv[3:]]
    os.chdir(sys.argv[1])
    for name in "groups", "blocks":
        rounds = [[run(program, name) for program in programs] for _ in range(runs)]
        for program, results in zip(programs, zip(*rounds)):
            seconds, cpu, peak = (statistics.median(column) for column in list(zip(*results))[:3])
            print(f"{name} {os.path.basename(program)}: {seconds:.3f} s, {cpu:.2f} s of CPU,",
                  f"{peak:.0f} MB, output {results[0][3][:8]}")
        assert len({result[3] for results in rounds for result in results}) == 1, "outputs differ"


main()
