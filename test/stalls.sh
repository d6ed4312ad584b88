#!/bin/sh
set -e

mkdir -p tmp
stet build tests/formula_cases.stet -o tmp/stall_cases

# It fails if a case does. The weights that it prints mustn't depend on the number of cores.
one=$(STET_CORES=1 tmp/stall_cases stalls)
four=$(STET_CORES=4 tmp/stall_cases stalls)
test -n "$one"
test "$one" = "$four"
