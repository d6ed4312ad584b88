#!/bin/sh
exec sh tests/cases/run.sh near_copies
