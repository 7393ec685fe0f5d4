#!/bin/sh
# Callers copy README.md's examples, so this copies them into tests, and runs those.
set -eu

mkdir -p tmp
folder=$(mktemp -d tmp/readme_XXXXXX)
trap 'rm -rf "$folder"' EXIT

# Prints the example that's under this heading.
example() {
  sed -n "/^## $1\$/,/^## /p" README.md | sed '1,/^```stet$/d; /^```$/,$d; s/^./  &/'
}

cat > "$folder/examples.stet" << END
import breaktable { RecordHeap }

test "README.md's report is kept if a collection starts while it's being written" {
  var heap = RecordHeap<256>.new(root_count: 1)
$(example 'Shortening a record' | sed 's/.*copy_from/  heap.start_collection()\n&/')
  _ = heap.step(2)
  expect heap.collect().recovered == 0 and heap.free_size() == 228
  expect heap.root(0) is some(kept) and heap.contents(kept) == "hour 3: 4.1 C"
}
END

stet test "$folder/examples.stet" --only README.md
