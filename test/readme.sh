#!/bin/sh
# Follows README.md as a new user would, and compares what its examples print with what it shows.
set -e

package=$(pwd)
work=$(mktemp -d)
trap 'rm -rf "$work"' EXIT

# Prints one of README.md's fenced blocks, given its language and its number among those.
block() {
  awk -v fence="\`\`\`$1" -v wanted="$2" '
    /^```/ { inside = ($0 == fence && ++count == wanted); next }
    inside
  ' "$package/README.md"
}

cd "$work"
block sh 1 | sed 's/PATH_TO_THIS_FOLDER/"$package"/' >setup
. ./setup

block stet 1 >src/main.stet
stet run src/main.stet >"$work/found"
block text 1 | diff - "$work/found"

# The weekend goes at the end of main, and the two functions below it, in place of `apply`.
{
  block stet 1 | sed '$d; s/Route, Stay/Route, RouteError, Stay/
    s/route.apply(\[$/apply_without_typos(edit route, [/; s/^  \])$/  ], april(30))/'
  block stet 2 | sed 's/^./  &/'
  echo '}'
  block stet 3
} >src/main.stet
grep -q 'apply_without_typos(edit route, \[' src/main.stet
stet run src/main.stet >"$work/found"
{ block text 1; block text 2; } | diff - "$work/found"
