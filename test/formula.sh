#!/bin/sh
set -e

mkdir -p tmp
stet build tests/formula_cases.stet -o tmp/formula_cases

# It fails if a case does. The weights that it prints mustn't depend on the number of cores.
one=$(STET_CORES=1 tmp/formula_cases)
four=$(STET_CORES=4 tmp/formula_cases)
test -n "$one"
test "$one" = "$four"
