#!/bin/sh
# A collection needs only a fixed handful of words outside the heap, and that includes its stack.
# The compiler adds up the frames of a C library's deepest call, so this builds one and reads that.
set -eu
limit=512

library=$(mktemp -d)
trap 'rm -rf "$library"' EXIT
stet build test/stack/firmware.stet --lib c -o "$library"

# The frames' total leaves out recursion.
if ! grep -q '^#define firmware_stet_tests_stack 0$' "$library/firmware_rt.h"; then
  echo "The collector recurses, so its stack has no fixed size."
  exit 1
fi

stack=$(sed -n 's/^#define firmware_stet_own_stack //p' "$library/firmware.h")
echo "A collection takes $stack bytes of stack, and may take $limit."
[ "$stack" -le "$limit" ]
