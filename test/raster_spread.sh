#!/bin/sh
# Pipes both of the largest scans to the built program, at a level that's low enough for the beads'
# spread to ring the pipe. Their flaws and poor contact are listed at the top of make_raster.py.
set -eu
make_raster="python3 $(dirname "$0")/../examples/make_raster.py"

$make_raster setup 20 3 > setup.json
for order in regular irregular; do
  (
    code=0
    $make_raster $order | "$PROGRAM" setup.json - > $order || code=$?
    echo "exit code $code" >> $order
  ) &
done
wait

cat > expected <<'END'
Put down to beam spread: 408,826
 1  likely flaw  fusion face     120.0 to 160.0   6.9 to 13.1   -8.1 to -4.2  132.7%     68,695
 2  likely flaw  weld body       600.0 to 629.0    1.0 to 3.6  -10.5 to -7.4   28.7%      1,054
 3  likely flaw  weld body       600.0 to 629.0    1.0 to 3.6    7.4 to 10.5   30.0%      1,045
 4  likely flaw  fusion face     600.0 to 629.0  16.6 to 19.0    -4.6 to 4.6   42.8%      4,181
 5  likely flaw  weld body       800.0 to 810.0    2.5 to 7.6     0.3 to 3.7   83.2%      9,289
 6  likely flaw  weld body     1400.0 to 1425.0  16.3 to 20.0    -2.3 to 2.3  308.6%     28,712
 118   162  SUSPECT
 598   631  SUSPECT, and poor contact
 798   812  SUSPECT
1398  1427  SUSPECT
NOT CLEAR: 120 mm suspect, 33 mm with poor contact, 0 mm not examined.
exit code 1
Put down to beam spread: 419,505
 1  likely flaw  fusion face     120.0 to 160.3   6.8 to 13.1   -8.2 to -3.8  132.8%     68,777
 2  likely flaw  fusion face     600.0 to 629.3  16.5 to 19.0    -4.7 to 5.1   42.6%      4,237
 3  likely flaw  weld body       600.0 to 629.2    1.0 to 3.7  -10.5 to -7.2   29.5%      1,111
 4  likely flaw  weld body       600.0 to 629.2    1.0 to 3.7    7.5 to 10.9   29.7%      1,098
 5  likely flaw  weld body       800.0 to 810.3    2.3 to 7.6     0.2 to 4.1   82.7%      9,292
 6  likely flaw  weld body     1400.0 to 1425.3  16.3 to 20.0    -2.2 to 2.6  308.7%     26,828
 118   163  SUSPECT
 598   632  SUSPECT, and poor contact
 798   813  SUSPECT
1398  1428  SUSPECT
NOT CLEAR: 124 mm suspect, 34 mm with poor contact, 0 mm not examined.
exit code 1
END
grep -hE '^Put down|^ *[0-9]+  likely flaw|SUSPECT|POOR|NOT |^exit' regular irregular | diff expected -
