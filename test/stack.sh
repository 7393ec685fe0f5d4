#!/bin/sh
# A collection needs only a fixed handful of words outside the heap, and that includes its stack.
# The compiler adds up the frames of a C library's deepest call, so this builds one and reads that.
set -eu
limit=512

# slow/release_stack.sh passes "release".
command=${1:-build}

libraries=$(mktemp -d)
trap 'rm -rf "$libraries"' EXIT
status=0

# Builds the library with these options.
check() {
  library=$(mktemp -d "$libraries/XXXXXX")
  stet "$command" test/stack/firmware.stet --lib c --target x86_64-linux-gnu "$@" -o "$library"

  # The frames' total leaves out recursion.
  if ! grep -q '^#define firmware_stet_tests_stack 0$' "$library/firmware_rt.h"; then
    echo "The collector recurses, so its stack has no fixed size."
    exit 1
  fi

  stack=$(sed -n 's/^#define firmware_stet_own_stack //p' "$library/firmware.h")
  echo "With ${*:-no options}, a collection takes $stack bytes of stack. The limit is $limit."
  [ "$stack" -le "$limit" ] || status=1
}

# These are the builds that README.md gives its figure for.
check
check --min
check --freestanding
check --min --freestanding
exit $status
