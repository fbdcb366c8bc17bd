#!/bin/sh
# Runs README.md's examples. Each has to end well, and print what its comments say that it does.
set -eu

folder=tmp/readme
mkdir -p "$folder"
trap 'rm -rf "$folder"' EXIT

awk -v folder="$folder" '
  /^```/ { file = ($0 == "```stet") ? folder "/line_" NR ".stet" : ""; next }
  file { sub("^import local/", "import "); print > file }
' README.md

grep -q 'tasks.isolated' "$folder"/*.stet || {
  echo "no example shows a form whose panic stops it alone"
  exit 1
}

for program in "$folder"/*.stet; do
  echo "$program"
  stet run "$program" > "$folder/printed"
  sed -n 's|.*Console\.print.*  // ||p' "$program" | diff - "$folder/printed"
done
