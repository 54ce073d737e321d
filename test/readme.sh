#!/bin/sh
# Runs each program in README.md, and checks that it prints the block below it.
set -eu
mkdir -p tmp
folder=$(mktemp -d tmp/readme_XXXXXX)
trap 'rm -rf "$folder"' EXIT

# In its own project, the package is imported without a scope.
awk -v folder="$folder" '
  /^```stet$/ { count++; file = folder "/example_" count ".stet"; next }
  /^```$/ { file = file == "" ? folder "/example_" count ".out" : ""; next }
  file != "" { sub("import reports/", "import "); print > file }
' README.md

for program in "$folder"/*.stet; do
  stet run "$program" > "$folder/printed"
  diff "${program%.stet}.out" "$folder/printed"
done
