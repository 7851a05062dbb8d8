#!/usr/bin/env python3
"""Times builds of the program on examples/make_raster.py's scans, and checks that they write the
same bytes. It needs 5 GB in FOLDER, where it leaves the scans for the next run.

    python3 slow/time_raster.py FOLDER PROGRAM...
"""
import hashlib
import shlex
import subprocess
import sys
import time
from pathlib import Path

MAKE_RASTER = Path(__file__).resolve().parent.parent / "examples" / "make_raster.py"

# These leave about 0.3, 3 and 25 million samples above them.
LEVELS = ("64", "19", "4.5")

# /usr/bin/time writes the program's peak memory to the file `peak`.
RUN = "/usr/bin/time -qo peak -f %M {program} {level}.json"
CASES = {
    "file": f"{RUN} regular",
    "< file": f"{RUN} - < regular",
    "pipe": f"cat regular | {RUN} -",
    "--svg": f"{RUN} regular --svg svg",
    "--samples": f"{RUN} regular --samples csv",
    "pipe, both": f"cat regular | {RUN} - --svg svg --samples csv",
    "irregular": f"{RUN} irregular",
}


def make(path, *arguments):
    if not path.exists():
        draft = path.with_name("draft")
        with open(draft, "wb") as out:
            subprocess.run([sys.executable, MAKE_RASTER, *arguments], stdout=out, check=True)
        draft.rename(path)


def run(folder, command):
    """Returns the seconds, the megabytes and a digest of all that the command wrote."""
    start = time.monotonic()
    done = subprocess.run(command, shell=True, cwd=folder, stdout=subprocess.PIPE)
    seconds = time.monotonic() - start
    assert done.returncode == 1, (command, done.returncode)

    digest = hashlib.sha1(done.stdout)
    for path in (folder / "svg", folder / "csv"):
        if path.exists():
            with open(path, "rb") as file:
                while piece := file.read(1 << 20):
                    digest.update(piece)
            path.unlink()
    return seconds, int((folder / "peak").read_text()) / 1024, digest.digest()


def main():
    folder = Path(sys.argv[1])
    programs = [shlex.quote(str(Path(name).resolve())) for name in sys.argv[2:]]
    folder.mkdir(exist_ok=True)
    for order in ("regular", "irregular"):
        make(folder / order, order)

    for level in LEVELS:
        make(folder / f"{level}.json", "setup", level)
        for name, command in CASES.items():
            line, digests = f"{level:>4}% {name:<11}", set()
            for program in programs:
                # A quick run is repeated for two seconds, and the median is shown.
                runs, end = [], time.monotonic() + 2
                while time.monotonic() < end:
                    runs.append(run(folder, command.format(program=program, level=level)))
                seconds, megabytes, _ = sorted(runs)[len(runs) // 2]
                line += f"{seconds:9.3f} s {megabytes:5.0f} MB"
                digests.update(digest for _, _, digest in runs)
            print(line, flush=True)
            assert len(digests) == 1, "the outputs differ"


if __name__ == "__main__":
    main()
