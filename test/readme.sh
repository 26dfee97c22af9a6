#!/bin/sh
# Builds README.md's two programs in a project that has added the package, and runs them.
set -e
package=$PWD
folder=$(mktemp -d)
trap 'rm -rf "$folder"' EXIT

# Prints the first block of this language under a heading.
block() {
  awk -v heading="## $1" -v fence="\`\`\`$2" '
    $0 == heading { is_found = 1 }
    is_inside && /^```/ { exit }
    is_inside { print }
    is_found && $0 == fence { is_inside = 1 }' "$package/README.md"
}

# Builds the program on standard input, under this name.
build() {
  cat > src/main.stet
  stet needs src/main.stet --fix
  stet build -o "$folder/$1"
}

stet new "$folder/user" tool empty
cd "$folder/user"
stet add "$package" acme/treewalk
echo '  may use tasks' >> package.stet
block 'Running a walk' stet | build first
block Bookmarks stet | build backup
block Bookmarks stet | sed 's/^  source = .*/  var source = Tree.new(); source.damage(root)/' |
  build rootless
is_partway='event.path > "docs" and event.depth > 3'
block Bookmarks stet | sed "s/^ *Console.print/    if $is_partway { panic(\"stopped\") }\\n&/" |
  build stopping
cd "$folder"

# From here on, the last command that's shown is the one that failed.
set -x
./first > printed
block 'Running a walk' text | diff - printed

./backup > whole
test ! -e backup.bookmark
if ./stopping > before; then exit 1; fi
cp backup.bookmark saved

# A root that can't be listed is reported, and costs nothing.
code=0
./rootless > /dev/null 2> logged || code=$?
cat logged
test "$code" = 1
grep -F "can't list /: damaged" logged
cmp saved backup.bookmark

# The next run gives the rest. It repeats at most the few events since the last bookmark.
./backup > after
test ! -e backup.bookmark
tail -n "$(wc -l < after)" whole | cmp - after
repeated=$(($(wc -l < before) + $(wc -l < after) - $(wc -l < whole)))
test "$repeated" -ge 0
test "$repeated" -lt 50
