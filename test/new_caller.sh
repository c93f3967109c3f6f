# Scripts source this to move into a new program that has added the package, as a user's would. It
# sets $package to the package's folder, and $report to what `stet add` printed.
package=$(cd "$(dirname "$0")/.." && pwd)
folder=$(mktemp -d)
trap 'rm -rf "$folder"' EXIT

stet new "$folder" tool empty > /dev/null
cd "$folder"
report=$(stet add "$package" local/drifting 2>&1)
