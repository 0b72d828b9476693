#!/bin/sh
# Builds the library for C, and runs its callers. It runs in the package's folder.
set -eu

stet build --lib c rail_check.stet -o dist/c

compile() {
  cc -O2 -Wall -Wextra -Werror -iquote dist/c "hosts/c/$1.c" dist/c/rail_check_rt.c \
    dist/c/librail_check.a -pthread -o "dist/$1"
}

compile tests
dist/tests

compile declarant
for slip in typos wagons seals weights amounts twice left-out pallets; do
  dist/declarant $slip
done > dist/declarant.txt
diff hosts/c/declarant.txt dist/declarant.txt

# A full train with a slip in each wagon has to take under a second.
compile slips
dist/slips 70 20 1

# A full train, then the most lines that a call takes, which needs about 5 GB, and then too many.
compile large
dist/large 70 20
dist/large 20000 28
dist/large 20001 28 | grep 'too many'
