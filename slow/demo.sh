#!/bin/sh
# Runs the demo at its full size, and checks what README.md says that the shared pool saves. Run it
# from the package's folder.
set -eu

mkdir -p tmp
stet build demo/main.stet -o tmp/demo > /dev/null
tmp/demo | grep -Fx "Shared pool, 20,000 pages: 12.5% saved"
