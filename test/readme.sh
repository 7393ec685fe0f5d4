#!/bin/sh
# Callers copy README.md's examples, so this copies them into a program and into tests, and runs
# those.
set -eu

mkdir -p tmp
folder=$(mktemp -d tmp/readme_XXXXXX)
trap 'rm -rf "$folder"' EXIT

# Prints the block that's under this heading, and in this language.
block() {
  sed -n "/^## $1\$/,/^## /p" README.md | sed '1,/^```'"$2"'$/d; /^```$/,$d'
}

# Prints the example that's under this heading, indented to go in a function.
example() {
  block "$1" stet | sed 's/^./  &/'
}

# The main example is a whole program. Inside the package, it imports the package by its own name.
heading='Logging and reading during a collection'
block "$heading" stet | sed 's|^import local/|import |' > "$folder/main.stet"
stet run "$folder/main.stet" > "$folder/printed"
[ -s "$folder/printed" ]
block "$heading" text | diff - "$folder/printed"

# Puts a pause before each statement. Until the example names a Ref, a collection may finish there.
with_pauses() {
  awk '/^  [a-z]/ { print "  pause(edit heap, may_finish: " (has_ref ? "false" : "true") ")" }
    /^  [a-z_]+ = / { has_ref = 1 }
    { print }'
}

cat > "$folder/examples.tests" << END
import breaktable { RecordHeap }

// Either does nothing, or starts a collection if there's none and takes some of its steps.
fn pause(edit heap: RecordHeap<256>, may_finish: Bool) {
  count = each(-1, 0, 1, 2, 5, 100)
  if count >= 0 { heap.start_collection() }
  for _ in 0..count {
    var ahead = copy heap
    if ahead.step() is :paused or may_finish { heap = ahead }
  }
}

test "README.md's report is kept if a collection starts while it's being written" {
  var heap = RecordHeap<256>.new(root_count: 1)
$(example 'Shortening a record' | sed 's/.*copy_from/  heap.start_collection()\n&/')
  _ = heap.step(2)
  expect heap.collect().recovered == 0 and heap.free_size() == 228
  expect heap.root(0) is some(kept) and heap.contents(kept) == "hour 3: 4.1 C"
}

test "README.md's report is kept whatever steps come between the example's lines" {
  var heap = RecordHeap<256>.new(root_count: 1)
$(example 'Shortening a record' | with_pauses)
  _ = (heap.collect(), heap.collect())
  expect heap.root(0) is some(kept) and heap.contents(kept) == "hour 3: 4.1 C"
  expect heap.free_size() == 228
}

fn log_reading(edit heap: RecordHeap<256>, reading: [u8]) {
$(example 'When the heap is full')
}

test "README.md's reading is only refused if it can't fit beside the reachable records" {
  var heap = RecordHeap<256>.new(root_count: 2)
  heap.set_root(1, heap.allocate(244))
  pause(edit heap, may_finish: true)
  is_sent = each(false, true)
  if is_sent { heap.set_root(1, none) }
  pause(edit heap, may_finish: true)

  if is_sent {
    log_reading(edit heap, [41])
    expect heap.root(0) is some(reading) and heap.contents(reading) == [41]
  } else {
    expect log_reading(edit heap, [41]) fails :full
  }
}
END

stet test "$folder/examples.tests" --only README.md
