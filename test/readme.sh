#!/bin/sh
# Runs each command that README.md shows, and expects the output that it shows.
set -eu

project=$(cd "$(dirname "$0")/.." && pwd)

# Prints what's inside the README's blocks of one kind.
blocks() { sed -n '/^```'"$1"'$/,/^```$/p' "$project/README.md" | grep -v '^```'; }

mkdir -p tmp sample
cp "$PROGRAM" tmp/main
cp "$project/sample/register.txt" sample/
blocks text > register.txt
blocks console > shown

sed -n 's/^\$ //p' shown | while read -r command; do
  echo "\$ $command"
  $command
done > printed

diff shown printed
