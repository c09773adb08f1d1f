#!/bin/sh
# Tries the built program's command line. Nothing listens at $URL.
set -eu

"$PROGRAM" --help | grep -q -- --allowance

names=- index="--index $URL/index.json" allowance=1MB

# Takes the exit code and the message to expect, and then any further options.
stops_with() {
  expected=$1 message=$2 code=0
  shift 2
  echo name | "$PROGRAM" $names $index --allowance $allowance --out docs "$@" > out 2> err ||
    code=$?
  [ "$code" = "$expected" ]
  [ ! -s out ]
  grep -q -- "$message" err
}

stops_with 3 'The folder is unchanged'
stops_with 3 'The folder is unchanged' --pin c.html
stops_with 2 --allow --allow fonts
stops_with 2 --within --within /x/ --within /y/
stops_with 2 --index --index ftp://127.0.0.1/index.json
(allowance=1MiB; stops_with 3 'The folder is unchanged')
(allowance=lots; stops_with 2 --allowance)
(index=; stops_with 2 --index)
(names=lost.txt; stops_with 4 lost.txt)

second="--index $URL/y/index.json" third="--index $URL/z/index.json"
stops_with 3 'The folder is unchanged' $second
stops_with 3 'The folder is unchanged' $second --within /x/ --within /y/
stops_with 3 'The folder is unchanged' $second $third --within ./
stops_with 2 --within $second $third --within /x/ --within /y/

stops_with 3 'The folder is unchanged' --skip /src/
stops_with 3 'The folder is unchanged' $second --within ./ --skip /src/ --skip old/ \
  --skip https://docs.example/blog/
stops_with 3 index.json --skip "$URL/"
stops_with 2 --skip --skip ''
stops_with 2 --skip --skip /src/ --skip ftp://127.0.0.1/src/

stops_with 3 'The folder is unchanged' --skip /café/ --skip /%7ebob/ --skip c%2B%2B/
stops_with 3 index.json --skip %69ndex.json
stops_with 3 'The folder is unchanged' --skip /%ff%00/ --skip /caf%C3
stops_with 2 --skip --skip ftp://127.0.0.1/%7Ebob/

echo icons | tee docs/.DS_Store > docs/Thumbs.db
stops_with 3 'The folder is unchanged'

# A contents page is taken for the user's own, unless there's a manifest, even a damaged one.
echo '<h1>Mine</h1>' > docs/index.html
stops_with 4 index.html
echo '{' > docs/tunnel-manifest.jsonl
echo page > docs/0123456789abcdef.html
stops_with 3 'The folder is unchanged'

rm docs/*.html docs/*.jsonl
echo mine > docs/notes.txt
stops_with 4 notes.txt
stops_with 4 notes.txt $second

# A wrong skip is refused before the names or the folder are looked at.
(names=lost.txt; stops_with 2 --skip --skip ftp://127.0.0.1/src/)
