#!/bin/sh
# Tries the built program's command line.
set -eu

"$PROGRAM" --help | grep -q -- --allowance

code=0
echo name | "$PROGRAM" - --index "$URL/index.json" --allowance 1MB --out docs 2> err || code=$?
[ "$code" = 3 ]
grep -q 'The folder is unchanged' err
