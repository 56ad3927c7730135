#!/bin/sh
# Adds the package to a new program, as a user would. The package can pass all of its own proofs
# and still be refused there, as it is if it has a `must` line.
set -eu

package=$PWD
folder=$(mktemp -d)
trap 'rm -rf "$folder"' EXIT

stet new "$folder/user" tool empty > /dev/null
cd "$folder/user"
stet add "$package" local/manystreams > "$folder/report" 2>&1 || { cat "$folder/report"; exit 1; }
if grep "may not terminate" "$folder/report"; then exit 1; fi

sed 's|^import manystreams|import local/manystreams|' "$package/examples/basic.stet" > src/main.stet
stet run src/main.stet | grep -x "7: meter 12 reads 231 volts"
