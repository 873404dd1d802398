#!/bin/sh
# Checks that the built program, PROGRAM, saves to real devices and streams, which no fake disk has.
set -eux
mkdir -p drive/docs

"$PROGRAM" drive --save /dev/null
piped=$("$PROGRAM" drive --save /dev/stdout)
echo "$piped" | grep -q '"docs"'
"$PROGRAM" drive --save /dev/stdout > redirected.json
grep -q '"docs"' redirected.json

# These are refused before the scan, which would have failed in other words.
for file in /dev /dev/nodir/x.json nodir/x.json nodir/ drive; do
  status=0
  "$PROGRAM" gone --save "$file" 2> said.txt || status=$?
  [ "$status" = 1 ]
  grep -qF "can't save \"$file\"" said.txt
done

[ "$(ls -A | tr '\n' ' ')" = "drive redirected.json said.txt " ]
