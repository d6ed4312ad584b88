#!/bin/sh
set -e

# These are checksums of what the search printed before it had any shortcuts. Unlike the other
# tests, this one runs on real vector instructions and threads, with hundreds of queries.
check() {
  expected=$1
  shift
  test "$("$PROGRAM" web "$@" | grep -v 'Tuning took' | cksum)" = "$expected"
}

check '821820514 1999' 600 3 0
check '78981418 2048' 200 0 20
