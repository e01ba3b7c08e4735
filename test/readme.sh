#!/bin/sh
# Runs each sample in README.md, and compares what it prints with the text that follows it. A later
# sample is only a main, so it gets all that comes before the first one's.
set -e
rm -rf tmp/readme
mkdir -p tmp/readme
awk '
  /^```stet/ { n++; file = "tmp/readme/sample" n ".stet"; printf "%s", start > file; next }
  /^```text/ { file = "tmp/readme/sample" n ".txt"; next }
  /^```/ { file = ""; next }
  file == "" { next }
  { sub("surveys/repeat_visits", "repeat_visits"); print > file }
  /^fn main/ { has_start = 1 }
  !has_start { start = start $0 "\n" }
' README.md

for sample in tmp/readme/*.stet; do
  stet run "$sample" | diff "${sample%.stet}.txt" -
done
rm -r tmp/readme
