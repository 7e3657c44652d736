#!/bin/sh
# README.md's confirming loop picks each run just as the one that's tested does, and the demo's.
set -eu

line=$(grep -o 'setting = .*checks(2).*' README.md)
grep -qF "$line" demo/main.stet
grep -qF "$(echo "$line" | sed 's/checks(2)/checks(wanted)/')" tests/confirming.tests
