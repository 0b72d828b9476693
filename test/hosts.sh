#!/bin/sh
# Tests the C interface and the sample caller, and times whole trains.
set -eu

built=dist/for_hosts
hosts/c/build.sh $built tests declarant slips large

$built/tests

for slip in typos wagons seals weights amounts twice left-out pallets; do
  $built/declarant $slip
done > $built/declarant.txt
diff hosts/c/declarant.txt $built/declarant.txt

# A full train with a slip in each wagon has to take under a second.
$built/slips 70 20 1

# A full train, then the most lines that a call takes, which needs about 5 GB, and then too many.
$built/large 70 20
$built/large 20000 28
$built/large 20001 28 | grep 'too many'
