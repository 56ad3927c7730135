#!/bin/sh
# Releases a new program that uses the package. That proves some of the package's claims again, by
# stricter rules than its own proofs are held to. Run it from the package's folder.
set -eu

package=$PWD
folder=$(mktemp -d)
trap 'rm -rf "$folder"' EXIT

stet new "$folder/user" tool empty > /dev/null
cd "$folder/user"
stet add "$package" local/manystreams > /dev/null
sed 's|^import manystreams|import local/manystreams|' "$package/examples/basic.stet" > src/main.stet
stet release
