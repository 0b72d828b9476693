#!/bin/sh
# Builds the library into a folder, and compiles some of the programs in hosts/c/ there.
#
# Usage: hosts/c/build.sh FOLDER PROGRAM..., from the package's folder. The scripts in test/ run
# side by side, so each has a folder of its own.
set -eu

folder=$1
shift
stet build --lib c rail_check.stet -o "$folder"
for program in "$@"; do
  cc -O2 -Wall -Wextra -Werror -iquote "$folder" "hosts/c/$program.c" "$folder/rail_check_rt.c" \
    "$folder/librail_check.a" -pthread -o "$folder/$program"
done
