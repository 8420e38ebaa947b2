#!/bin/sh
# Runs each example in README.md in a new project, as a user would, and compares what it prints with
# the text that's shown after it.
set -eu

package=$PWD
work=$(mktemp -d)
trap 'rm -rf "$work"' EXIT
cd "$work"

awk '
  /^```stet$/ { count += 1; file = count ".example"; next }
  /^```text$/ { file = count ".shown"; next }
  /^```/ { file = "" }
  file { print > file }
' "$package/README.md"

stet new study tool empty
cd study
stet add "$package" net/crossbar
for example in "$work"/*.example; do
  cp "$example" example.stet
  stet run example.stet > "$work/printed"
  diff "${example%.example}.shown" "$work/printed"
done
