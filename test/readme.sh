#!/bin/sh
# Follows README.md's "Getting started" in an empty folder. It runs in the package's folder.
set -eu

package=$PWD
folder=$(mktemp -d)
trap 'rm -rf "$folder"' EXIT

# Prints the first block that's fenced as this language.
block() {
  awk -v fence='```'"$1" '$0 == fence { on = 1; next } on && $0 == "```" { exit } on' "$package/README.md"
}

mkdir "$folder/homework"
cd "$folder/homework"
block sh | sed 's|PATH/TO/AGREEMENT|"$package"|' | package=$package sh -eu
block stet > src/main.stet
stet run > "$folder/printed"
block text | diff - "$folder/printed"
