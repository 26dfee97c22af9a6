#!/bin/sh
# Walks large trees on real threads. The benchmark fails if a walk differs from a single-threaded
# one, or has too many handles open.
set -e
folder=$(mktemp -d)
trap 'rm -rf "$folder"' EXIT
bench=$folder/bench
stet build bench/main.stet -o "$bench"
stet build bench/backup.stet -o "$folder/backup"

# Millions of entries, a folder far larger than the read-ahead, and a tree 5,000 levels deep.
"$bench" random 300000 0
"$bench" wide 300000 0
"$bench" deep 10000 0

# Uneven delays, with more workers than handles, and then with little room or none.
"$bench" random 3000 100 40
"$bench" late 3000 100 16 1000
"$bench" bushy 1000 100 16 0

# Pruning, while reads are under way beneath the folder.
"$bench" random 20000 50 16 3000 37
"$bench" bushy 100000 0 16 16384 7

# A backup scan, with huge folders side by side, from a source that's quick and one that's slow.
"$folder/backup" 200000 0
"$folder/backup" 10000 100
