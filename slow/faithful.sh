#!/bin/sh
# Tries the canonical form on every sequence of the default search. Run it from the project's top.
set -eu

stet build test/faithful.stet -o tmp/faithful
tmp/faithful 7
