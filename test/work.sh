#!/bin/sh
# Starting, stepping, writing, shortening and clearing never do work that grows with the free area,
# or with the room that's being recovered. A claim can't see a loop that only reads the heap's bytes,
# or that writes what was there already. So this counts each call's instructions, in heaps that have
# the same live records and very different amounts of room.
set -eu

# The two sizes of heap have their own machine code, which differs by a few instructions.
slack=32

if ! command -v valgrind > /dev/null; then
  echo "valgrind, which counts the instructions, isn't installed" > "$SKIP_FILE"
  exit 0
fi

build=$(mktemp -d)
trap 'rm -rf "$build"' EXIT
stet build test/work/logger.stet --lib c -o "$build"

# -z now keeps the dynamic linker's work out of the first call that moves a block.
cc -iquote "$build" test/work/main.c "$build/logger_rt.c" "$build/liblogger.a" \
  -pthread -Wl,-z,now -o "$build/main"

# Each of logger.stet's Rooms gets a file, with a line for each call: its name and its instructions.
for room in 0 1 2; do
  valgrind --quiet --tool=callgrind --toggle-collect=measured --dump-after=measured \
    --combine-dumps=yes --callgrind-out-file="$build/dumps" "$build/main" $room > "$build/calls"

  # The last dump is made as the program exits.
  sed -n 's/^totals: //p' "$build/dumps" | sed '$d' | paste "$build/calls" - > "$build/room$room"
done

paste "$build/room0" "$build/room1" "$build/room2" | awk -v slack=$slack '
  NF != 6 || $1 != $3 || $1 != $5 || $2 == 0 { print "Call " NR " was not measured in every heap."; exit 1 }
  $4 > $2 + slack || $6 > $2 + slack {
    print "Call " NR ", " $1 ", takes " $2 " instructions with little room, " $4 " with much free and " $6 " with much dead."
    exit 1
  }
  END { if (NR == 0) exit 1 }
'
echo "None of $(wc -l < "$build/room0") calls takes longer in a heap with more room."
