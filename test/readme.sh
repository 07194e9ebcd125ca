#!/bin/sh
# Runs each example in README.md, and checks that it prints what its comments say.
set -e
folder=tmp/readme
rm -rf $folder
mkdir -p $folder
trap 'rm -r $folder' EXIT

# Inside its own project, the package is imported without a scope.
sed 's|^import local/handshake|import handshake|' README.md | awk -v folder=$folder '
  /^```stet/ { file = folder "/example_" ++count ".stet"; next }
  /^```/ { file = "" }
  file { print > file }'

for example in $folder/*.stet; do
  stet run "$example" > $folder/printed
  sed -n 's|.*// This prints: ||p' "$example" | diff - $folder/printed
done
