#!/bin/sh
# Times the library on papers where many lines fit each other. It runs beside hosts.sh, so it has a
# build of its own.
set -eu

stet build --lib c rail_check.stet -o dist/for_crowds
cc -O2 -Wall -Wextra -Werror -iquote dist/for_crowds hosts/c/crowds.c dist/for_crowds/rail_check_rt.c \
  dist/for_crowds/librail_check.a -pthread -o dist/crowds
dist/crowds
