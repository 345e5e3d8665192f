#!/bin/sh
# Builds programs against an installed copy of the package, as a user would. Stet lets them do less
# with its types than it lets code in this folder, such as the demo and the tests.
set -eu

package=$PWD
scratch=$(mktemp -d)
trap 'rm -rf "$scratch"' EXIT
cd "$scratch"
stet new . tool empty
stet add "$package" me/linearisable
rm src/*

# Builds src/main.stet, which should print what's on standard input.
expect_output() {
  cat > expected
  stet build
  tmp/main > printed
  diff expected printed
  rm src/*
}

for file in "$package"/demo/*.stet; do
  sed 's|^import linearisable|import me/linearisable|' "$file" > "src/${file##*/}"
done

expect_output <<'END'
queue: legal, in the order [2, 1, 3]
database: nothing explains finish(4, value(0)), after the calls [2, 1, 3]
END
