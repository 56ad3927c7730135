#!/bin/sh
# Runs the demo at its full size, and checks what README.md says that the shared pool saves, without
# floors and ceilings and with them. Run it from the package's folder.
set -eu

mkdir -p tmp
stet build demo/main.stet -o tmp/demo > /dev/null
tmp/demo > tmp/demo.txt
grep -Fx "Shared pool, 20,000 pages: 12.4% saved" tmp/demo.txt

# A saving is the last word but one on its line.
awk '
  /^Floors and ceilings/ { is_limited = 1; all = $(NF - 1) + 0; print }
  is_limited && $1 == "carousel" { carousel = $(NF - 1) + 0; print }
  END { exit !(all >= 15.0 && carousel >= 93.0) }
' tmp/demo.txt
