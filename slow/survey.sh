#!/bin/sh
# Compares the default survey with its 189 searches. Run it from the project's top.
set -eu

stet build -o tmp/fsdiff
PROGRAM=tmp/fsdiff test/surveys.py --default
