#!/bin/sh
# Runs README.md's first example in a new program, and checks that it prints what README.md says.
set -e
. "$(dirname "$0")/new_caller.sh"

awk '/^```$/ { exit } is_inside { print } /^```stet$/ { is_inside = 1 }' "$package/README.md" > src/main.stet
stet run src/main.stet > printed.txt
sed -n 's/^That prints `\([^`]*\)`.*/\1/p' "$package/README.md" | diff - printed.txt
echo 'after 11 ticks, 1 leads with 63 of 124' | diff - printed.txt
