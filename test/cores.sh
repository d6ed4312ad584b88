#!/bin/sh
set -e

# The benchmark uses threads, and vector instructions if it is optimized. It panics if a top ten
# differs from a plain sort's. Its answers mustn't depend on the number of cores.
one=$(STET_CORES=1 "$PROGRAM" 300 103 16)
four=$(STET_CORES=4 "$PROGRAM" 300 103 16)
printf '%s\n' "$one" "$four"

answers() { printf '%s\n' "$1" | grep -e 'held-back NDCG' -e 'tuned weights'; }
test "$(answers "$one" | wc -l)" -eq 2
test "$(answers "$one")" = "$(answers "$four")"

# Counting displaced results is divided among the cores too.
protected() { STET_CORES=$1 "$PROGRAM" web 1000 3 0 | grep -v 'Tuning took'; }
one=$(protected 1)
test "$(answers "$one" | wc -l)" -eq 2
test "$one" = "$(protected 3)"

# So is rounding to digits.
short() { STET_CORES=$1 "$PROGRAM" web 1000 1 0 digits 2 | grep -v 'Tuning took'; }
one=$(short 1)
test "$(answers "$one" | wc -l)" -eq 2
test "$one" = "$(short 3)"
