#!/usr/bin/env python3
# Measures what --mine costs on a busy service's heap of twelve million objects, when every class is
# mine. It fails if that's over a third more memory or twice the time, from a file or from a pipe.
#
#     slow/mine.py PROGRAM
import os
import subprocess
import sys
import tempfile
import time

program, here = sys.argv[1], os.path.dirname(__file__)
every_class = {"hprof": "--mine=B,c,j,s", "txt": "--mine=C,E,H,I,L,N,S"}


# Returns the seconds and the peak megabytes of one run.
def run(file, is_piped, options):
    start = time.monotonic()
    cat = subprocess.Popen(["cat", file], stdout=subprocess.PIPE) if is_piped else None
    command = [program, "-" if cat else file, *options]
    child = subprocess.Popen(command, stdin=cat and cat.stdout, stdout=subprocess.DEVNULL)
    _, status, usage = os.wait4(child.pid, 0)
    assert status == 0 and not (cat and cat.wait())
    return time.monotonic() - start, usage.ru_maxrss // 1000


is_within = True
for name in ["ordered.hprof", "scattered.hprof", "ordered.txt", "scattered.txt", "unsorted.txt"]:
    with tempfile.TemporaryDirectory() as work:
        file, (layout, form) = f"{work}/{name}", name.split(".")
        if form == "hprof":
            java = ["java", "-Xms3g", "-Xmn2g", f"{here}/BusyService.java", "100", layout, file]
            subprocess.run(java, check=True)
        else:
            with open(file, "w") as listing:
                python = [sys.executable, f"{here}/busy_service.py", "100", layout]
                subprocess.run(python, stdout=listing, check=True)

        for is_piped in (False, True):
            runs = [(run(file, is_piped, []), run(file, is_piped, [every_class[form]])) for _ in range(5)]
            (seconds, peak), (my_seconds, my_peak) = map(min, zip(*runs))
            source = "a pipe" if is_piped else "a file"
            print(f"{name} from {source}: {seconds:.2f} s and {peak} MB, ", end="")
            print(f"and with --mine {my_seconds:.2f} s and {my_peak} MB")
            is_within &= my_seconds <= 2 * seconds and 3 * my_peak <= 4 * peak

sys.exit(0 if is_within else "--mine costs too much")
