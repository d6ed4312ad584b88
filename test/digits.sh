#!/bin/sh
set -e

mkdir -p tmp
stet build tests/formula_cases.stet -o tmp/digit_cases

# It fails if a case does. The weights that it prints mustn't depend on the number of cores.
one=$(STET_CORES=1 tmp/digit_cases digits)
four=$(STET_CORES=4 tmp/digit_cases digits)
test -n "$one"
test "$one" = "$four"
