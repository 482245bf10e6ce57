#!/bin/sh
# Checks that README.md's first example prints what's shown, in a project that adds this package.
set -e
readme=$PWD/README.md
folder=$(mktemp -d)
trap 'rm -rf "$folder"' EXIT

first_block() {
  awk -v fence='```'"$1" '$0 == fence { on = 1; next } on && $0 == "```" { exit } on' "$readme"
}

# Only the source is added, since other scripts are changing tmp/ meanwhile.
mkdir "$folder/timecode"
cp ./*.stet "$folder/timecode"

stet new "$folder/example" tool empty
cd "$folder/example"
stet add "$folder/timecode" auth/timecode
first_block stet > src/main.stet
stet build src/main.stet --dev -o "$folder/main"
"$folder/main" > "$folder/printed"
first_block text | diff - "$folder/printed"
