#!/bin/sh
# Builds and runs one topic's cases, as in `sh tests/cases/run.sh pins` from the project's top.
set -e

program=tmp/cases/$1
mkdir -p tmp/cases
stet build "tests/cases/$1.stet" -o "$program"

# It fails if a case does. The weights that it prints mustn't depend on the number of cores.
one=$(STET_CORES=1 "$program")
four=$(STET_CORES=4 "$program")
test -n "$one"
test "$one" = "$four"
