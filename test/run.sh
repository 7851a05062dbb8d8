#!/bin/sh
# Runs the built program, $PROGRAM, on the example's 42 million samples, in an empty folder.
set -eu
examples=$(dirname "$0")/../examples

# Runs a command, saves what it prints in the files out and err, and checks its exit code.
expect_exit() {
  expected_code=$1
  shift
  code=0
  "$@" > out 2> err || code=$?
  if [ "$code" != "$expected_code" ]; then
    echo "$*: expected exit code $expected_code, but got $code: $(cat err)"
    exit 1
  fi
}

expect_text() {
  grep -qF -- "$2" "$1" || { echo "expected '$2' in $1, but got: $(cat "$1")"; exit 1; }
}

expect_exit 2 "$PROGRAM" missing.json missing.scan
expect_text err 'no such file or folder'

expect_exit 0 "$PROGRAM" --help
expect_text out usage

# The scan's reflectors, poor contact and gap are listed at the top of make_scan.py.
python3 "$examples/make_scan.py" > scan
expect_exit 1 "$PROGRAM" "$examples/setup.json" scan --svg picture.svg --samples from_file.csv
cat > expected <<'END'
Findings (mm)
#  kind         zone at peak          around         depth        offset    peak  samples
1  likely flaw  fusion face   120.0 to 160.0   9.3 to 10.4  -6.6 to -5.7  129.1%      672
2  likely flaw  weld body     400.0 to 410.0    5.2 to 5.4    1.7 to 2.3   71.2%       72
3  likely flaw  weld body      986.0 to 12.0  18.7 to 20.0   -0.6 to 0.6  195.9%      812
4  weld shape   root bead     200.0 to 330.0  18.7 to 19.8  -3.4 to -2.5   78.8%      858
5  weld shape   root bead     200.0 to 330.0  18.7 to 19.8    2.5 to 3.4   78.8%      858
6  weld shape   cap bead      500.0 to 540.0    0.9 to 1.1  -9.3 to -8.8   91.9%      168
7  weld shape   cap bead      500.0 to 540.0    0.9 to 1.1    8.8 to 9.3   91.9%      168

Around the pipe (mm)
from    to  status
   0    14  SUSPECT
  14   118  clear
 118   162  SUSPECT
 162   398  clear
 398   412  SUSPECT
 412   598  clear
 598   632  POOR CONTACT
 632   850  clear
 850   870  NOT EXAMINED
 870   984  clear
 984  1000  SUSPECT

NOT CLEAR: 88 mm suspect, 34 mm with poor contact, 20 mm not examined.
END
sed -n '/^Findings/,$p' out | diff expected -
python3 -c 'import xml.etree.ElementTree as tree; tree.parse("picture.svg")'

# A pipe, which is read on one core, gives the same results, unless its writer dies partway.
mv out from_file
cat scan | expect_exit 1 "$PROGRAM" "$examples/setup.json" - --samples from_pipe.csv
diff from_file out
diff from_file.csv from_pipe.csv
head -c 50000000 scan | expect_exit 2 "$PROGRAM" "$examples/setup.json" -
expect_text err 'cut short'
[ ! -s out ]

expect_exit 2 "$PROGRAM" "$examples/setup.json" - --svg scan < scan
expect_text err 'is a scan'
echo damaged > damaged
expect_exit 2 "$PROGRAM" "$examples/setup.json" - --svg damaged < damaged
expect_text err "can't be one of the inputs"

# The example's first lap from each side is at a standoff of 20 mm, where it misses every flaw.
PYTHONPATH=$examples python3 -B - > one_standoff <<'END'
import make_scan
make_scan.STANDOFFS = [20]
make_scan.main()
END
expect_exit 1 "$PROGRAM" "$examples/setup.json" one_standoff
expect_text out 'No findings.'
expect_text out 'Never reached from the left: the right face at 2.0, 6.0, 10.0, 18.0 mm deep.'
expect_text out 'NOT CLEAR: 0 mm suspect, 34 mm with poor contact, 966 mm not examined.'

# These standoffs reach both faces at every depth, but miss the root and its crack.
PYTHONPATH=$examples python3 -B - > no_root <<'END'
import make_scan
make_scan.STANDOFFS = [mm for mm in range(19, 82, 2) if not 31 <= mm <= 39]
make_scan.main()
END
expect_exit 1 "$PROGRAM" "$examples/setup.json" no_root
cat > expected <<'END'

Never reached from the left: the root.
Never reached from the right: the root.
NOT CLEAR: 58 mm suspect, 34 mm with poor contact, 908 mm not examined.
END
tail -n 4 out | diff expected -

# The real disk, and the program's limits, let it see that two outputs are one file.
echo old > old.txt
ln old.txt hard_link
expect_exit 2 "$PROGRAM" "$examples/setup.json" scan --svg old.txt --samples hard_link
[ "$(cat old.txt hard_link)" = "$(printf 'old\nold')" ]
ln -s new.txt link
expect_exit 2 "$PROGRAM" "$examples/setup.json" scan --svg link --samples new.txt
expect_text err 'name the same file'
[ ! -e new.txt ]

# They also let it see a scan that isn't this run's, by either kind of link.
mkdir archive
cp one_standoff archive/monday
ln archive/monday hard_to_scan
ln -s "$PWD/archive/monday" soft_to_scan
for name in archive/monday hard_to_scan soft_to_scan; do
  expect_exit 2 "$PROGRAM" "$examples/setup.json" scan --samples new.txt --svg $name
  expect_text err 'is a scan'
  cmp one_standoff $name
  [ ! -e new.txt ]
done

# The scan is larger than a pipe holds, so its copy isn't begun until the program is reading.
{ cat scan; cp scan late; } | expect_exit 2 "$PROGRAM" "$examples/setup.json" - --samples late
cmp scan late

# A named pipe is written to, and isn't read to see whether it's a scan.
mkfifo fifo
timeout 60 cat fifo > from_fifo.csv &
expect_exit 1 timeout 60 "$PROGRAM" "$examples/setup.json" scan --samples fifo
wait
diff from_file.csv from_fifo.csv
