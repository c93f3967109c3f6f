#!/bin/sh
# Plants one panic at a time in a copy of the package. The proof that valid calls don't panic has to
# fail for each, and name its line.
set -e
package=$(cd "$(dirname "$0")/.." && pwd)
folder=$(mktemp -d)
trap 'rm -rf "$folder"' EXIT
cp -R "$package"/*.stet "$package/drifting" "$package/model" "$package/proofs" "$package/tournament" "$folder"
cd "$folder"

# Makes a call panic on some condition. Its body starts after its last clause and a blank line.
plant() {
  awk -v call="pub fn DriftingArray.$1(" -v line="  if $2 { panic(\"planted\") }" '
    index($0, call) == 1 { is_inside = 1 }
    is_inside && was_blank && !/^  claim/ { print line; is_inside = 0 }
    { print; was_blank = $0 == "" }
  ' "$package/drifting.stet" > drifting.stet
}

missed=0
expect_caught() {
  plant "$1" "$2"
  at=$(grep -n '"planted"' drifting.stet | cut -d: -f1)
  if stet prove proved.stet make_every_call > report.txt 2>&1 ||
      ! grep -q "drifting.stet:$at\b" report.txt; then
    echo "missed: $1 panics if $2"
    missed=1
  fi
}

stet prove proved.stet make_every_call
expect_caught set '@alarm(position) is none'
expect_caught set_alarm '@alarm(position) is not none'
expect_caught advance_in '@watchlist is none and 0 < end - start < @size'

# This notices a call that's been added to the package, and not to the proof.
for call in $(sed -n 's/^pub fn DriftingArray\.\([a-z_]*\).*/\1/p' "$package/drifting.stet"); do
  case $call in
    new | from_list) expect_caught "$call" 'entries.size == 2' ;;
    *) expect_caught "$call" '@size == 2 and @watchlist is none' ;;
  esac
done

exit $missed
