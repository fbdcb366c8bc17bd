#!/bin/sh
# A heap's copy would number its requests as the heap does, so each would accept the other's Refs.
# This checks that a program that copies a heap doesn't compile, however it makes the copy.
set -eu

mkdir -p tmp
program=tmp/copies_heap.stet
trap 'rm -f "$program"' EXIT

# Writes a program that gets a second heap by these lines, and uses one's Ref with the other.
write_program() {
  cat > "$program" <<END
import request_heaps { Heap }

data Site { heap: Heap }

fn new_site(take heap: Heap) -> Site { Site { heap } }

fn main() {
  var heap = Heap.new(1 << 20)
  $1
  thief = second.begin()
  stray = second.allocate(thief, bytes: 3)
  _ = heap.begin()
  owner = heap.begin()
  heap.data(owner, heap.allocate(owner, bytes: 3)).copy_from("Ann")
  Console.print("another request read {heap.data(thief, stray).utf8_lossy()}")
}
END
}

expect_refused() {
  write_program "$1"
  if report=$(stet check "$program" 2>&1); then
    echo "this compiles: $1"
    stet run "$program"
    exit 1
  fi

  echo "$report" | grep -q "can't be copied" || { echo "$report"; exit 1; }
}

# The program is fine if the second heap is a new one.
write_program 'var site = new_site(Heap.new(1 << 20))
  edit second = site.heap'
stet check "$program" > /dev/null

expect_refused 'var second = copy heap'
expect_refused 'var site = new_site(heap)
  edit second = site.heap'
expect_refused 'var heaps: List<Heap> = [heap]
  edit second = heaps[0]'
