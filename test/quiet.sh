#!/bin/sh
# Checks that a folder which stays stuck long after it was canceled makes nothing get printed.
set -e
folder=$(mktemp -d)
trap 'rm -rf "$folder"' EXIT
stet build test/stuck.stet -o "$folder/stuck"
"$folder/stuck" > "$folder/printed" 2>&1
cat "$folder/printed"
test ! -s "$folder/printed"
