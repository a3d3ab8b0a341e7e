#!/bin/sh
# Tests that the built program, $PROGRAM, explains how to run it.
set -e

"$PROGRAM" --help | grep -q -- --assignment
