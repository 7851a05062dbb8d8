#!/bin/sh
# Pipes the largest scan, of 758 million samples, to the built program. Its reflectors and its poor
# contact are listed at the top of make_raster.py.
set -eu
make_raster="python3 $(dirname "$0")/../examples/make_raster.py"

$make_raster setup 64 > setup.json
code=0
$make_raster regular | "$PROGRAM" setup.json - > out || code=$?
[ "$code" = 1 ] || { echo "expected exit code 1, but got $code"; exit 1; }

cat > expected <<'END'
Shots: 252,780
Samples: 758,340,000
Above 64.0% of the reference: 279,315

Cross-section (mm), from offset -26 to 26
outer ------------------^^^^^^^^^^^^^^^^^^^^^^^^^^^^^^^^^^^^------------------
  0.8                     ..ooo......................ooo..
  2.3                      ..............................
  3.8                       ...............222..........
  5.4                         .............222........
  6.9                          ......................
  8.5                          11111................
 10.0                           111................
 11.5                          11111.............
 13.1                               ............
 14.6                                ..........
 16.2                                 ........
 17.7                                 o333333o
 19.2                               ooo333333ooo
inner ------------------------------vvvvvvvvvvvv------------------------------
1-9 or # likely flaw   o weld shape   ~ probe noise   . weld   ^ cap   v root

Findings (mm)
#  kind         zone at peak            around         depth        offset    peak  samples
1  likely flaw  fusion face     120.0 to 160.0   8.1 to 11.9  -7.4 to -5.0  132.7%   24,676
2  likely flaw  weld body       800.0 to 810.0    3.9 to 5.8    1.3 to 2.7   83.2%    1,454
3  likely flaw  weld body     1400.0 to 1425.0  17.1 to 20.0   -1.7 to 1.8  308.6%   25,104
4  weld shape   cap bead         0.0 to 1914.0    0.5 to 1.5  -9.4 to -8.6   71.9%   23,161
5  weld shape   cap bead         0.0 to 1914.0    0.5 to 1.5    8.6 to 9.4   71.0%   23,206
6  weld shape   root bead        0.0 to 1914.0  18.3 to 20.0   -3.6 to 3.6  176.9%  181,714

Around the pipe (mm)
from    to  status
   0   118  clear
 118   162  SUSPECT
 162   598  clear
 598   631  POOR CONTACT
 631   798  clear
 798   812  SUSPECT
 812  1398  clear
1398  1427  SUSPECT
1427  1915  clear

NOT CLEAR: 87 mm suspect, 33 mm with poor contact, 0 mm not examined.
END
diff expected out
