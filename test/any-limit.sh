#!/bin/sh
# Has the built program, $PROGRAM, follow the same ants under several memory limits.
. "$(dirname "$0")/helpers.sh"

limits='32M 64M 200M 1G 8G'

for limit in $limits; do
  ants 0 run RRLRLLRRLRRRRRR -n 1e8 -w 0 --memory $limit
  expect_output <<END
rule     RRLRLLRRLRRRRRR
fate     highway, with period 790,488 and drift (420, 420)
began    step 1,299,436, at (174, 184)
steps    39,172,460 (79% looked up)
ant      at (20316, 20400), facing south
painted  3,409,844 cells, from (-79, -91) to (20386, 20419)
END
done

for limit in $limits; do
  ants 0 run RLLLLRLRRLLR -n 5e7 -w 0 --memory $limit
  expect_output <<END
rule     RLLLLRLRRLLR
fate     disorder? This is a guess, as no period up to 1,048,576 was found
steps    50,000,000 (0% looked up)
ant      at (214, 110), facing south
painted  270,438 cells, from (-266, -279) to (291, 280)
END
done

for limit in $limits; do
  ants 0 survey -c 15 --starts-with RRLRLLRRLRRRRR -n 1e8 --memory $limit
  expect_output <<END
fate       period     drift       began       steps  rule
highway    790488   420,420     1299436    39172460  RRLRLLRRLRRRRRR
disorder?       -         -           -   100000000  RRLRLLRRLRRRRRL
END
done
