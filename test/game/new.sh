# A script sources this to move to a new program that has added the package, as a user's would.

package=$(pwd)
work=$(mktemp -d)
trap 'rm -rf "$work"' EXIT
cd "$work"
stet new game tool empty > /dev/null
cd game
rm -f src/main.tests
report=$(stet add "$package" city/drawsort 2>&1)
echo "$report"

# `stet add` warns a user of each guard that a package hasn't proved, and this one should have none.
if echo "$report" | grep -q 'guard'; then
  echo "stet add reports guards that may panic, above, but README.md says that nothing can" >&2
  exit 1
fi

# Releases the program that's on standard input, and checks that it prints the argument.
releases_and_prints() {
  cat > src/main.stet
  stet release
  printed=$(out/main)
  echo "$printed"
  test "$printed" = "$1"
}
