#!/bin/sh
set -e

# These are checksums of runs that chose what tests/models/plain_search.stet does. Unlike the other
# tests, this one runs on real vector instructions and threads, with hundreds of queries.
check() {
  expected=$1
  shift
  test "$("$PROGRAM" web "$@" | grep -v 'Tuning took' | cksum)" = "$expected"
}

check '4019007379 1999' 600 3 0
check '1721784123 2048' 200 0 20
