#!/bin/sh
set -e

mkdir -p tmp
stet build tests/formula_cases.stet -o tmp/formula_cases
tmp/formula_cases
