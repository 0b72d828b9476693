#!/bin/sh
# Times the library on papers where many lines fit each other.
set -eu

hosts/c/build.sh dist/for_crowds crowds
dist/for_crowds/crowds
