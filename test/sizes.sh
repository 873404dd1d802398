#!/bin/sh
# Checks that the built program, PROGRAM, counts lengths, and not the space that a real disk uses.
set -eux
mkdir -p drive/docs
head -c 3000 /dev/zero > drive/docs/a.txt
"$PROGRAM" drive --save mon.json

# A hard link and a sparse file count in full, and an empty folder counts for nothing.
mkdir drive/bak drive/vm drive/empty drive/docs/empty
ln drive/docs/a.txt drive/bak/a.txt
truncate -s 50000 drive/vm/disk.img
"$PROGRAM" drive --since mon.json --report > said.txt 2>&1
printf 'grew\t50000\tvm/\tnew\ngrew\t3000\tbak/\tnew\n' | diff - said.txt
