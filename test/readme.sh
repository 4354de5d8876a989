#!/bin/sh
# Runs each of README.md's examples, and compares what it prints with the block that follows it.
set -e
rm -rf tmp/readme
mkdir -p tmp/readme

# Inside its own project, the package has no scope.
sed 's|^import health/triage|import triage|' README.md | awk '
  /^```/ && file { file = ""; next }
  /^```stet$/ { file = "tmp/readme/example" ++count ".stet"; next }
  /^```$/ { file = "tmp/readme/example" count ".out"; next }
  file { print > file }
'

for example in tmp/readme/*.stet; do
  stet run "$example" > tmp/readme/printed
  diff "${example%.stet}.out" tmp/readme/printed
done
