#!/bin/sh
exec sh tests/cases/run.sh wild_values
