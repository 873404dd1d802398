#!/bin/sh
# Checks that the built program, PROGRAM, writes to real devices and streams, which no fake disk has.
set -eux
mkdir -p drive/docs

"$PROGRAM" drive --save /dev/null
piped=$("$PROGRAM" drive --save /dev/stdout)
echo "$piped" | grep -q '"docs"'
"$PROGRAM" drive --save /dev/stdout > redirected.json
grep -q '"docs"' redirected.json

# These are refused before the scan, which would have failed in other words.
# Nobody reads the pipe, so a save that opened it would wait.
mkfifo pipe
for file in /dev /dev/nodir/x.json nodir/x.json nodir/ drive pipe; do
  status=0
  timeout 120 "$PROGRAM" gone --save "$file" 2> said.txt || status=$?
  [ "$status" = 1 ]
  grep -qF "can't save \"$file\"" said.txt
done

[ -p pipe ]
[ "$(ls -A | tr '\n' ' ')" = "drive pipe redirected.json said.txt " ]

# A report that can't be printed is a failure.
head -c 3000 /dev/zero > drive/docs/a.txt
"$PROGRAM" drive --save mon.json
head -c 3600 /dev/zero > drive/docs/a.txt
status=0
"$PROGRAM" drive --since mon.json --report > /dev/full 2> said.txt || status=$?
[ "$status" = 1 ]
grep -qF "can't print the report" said.txt
