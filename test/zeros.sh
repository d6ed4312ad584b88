#!/bin/sh
exec sh tests/cases/run.sh zeros
