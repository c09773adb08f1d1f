#!/bin/sh
# Tries the built program's command line. Nothing listens at $URL.
set -eu

"$PROGRAM" --help | grep -q -- --allowance

# Takes the exit code and the message to expect, and then any further options.
stops_with() {
  expected=$1 message=$2 code=0
  shift 2
  echo name | "$PROGRAM" - --index "$URL/index.json" --allowance 1MB --out docs "$@" > out 2> err ||
    code=$?
  [ "$code" = "$expected" ]
  [ ! -s out ]
  grep -q -- "$message" err
}

stops_with 3 'The folder is unchanged'
stops_with 3 'The folder is unchanged' --pin c.html
stops_with 2 --allow --allow fonts

echo mine > docs/notes.txt
stops_with 4 notes.txt
