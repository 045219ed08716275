#!/bin/sh
# Releases README.md's example, just as a user would copy it.
set -e

. test/game/new.sh

# Prints one of the README's blocks of Stet, counting from 1.
block() {
  awk -v wanted="$1" '/^```/ { inside = /stet/ && ++count == wanted; next } inside' \
    "$package/README.md"
}

# The drawing loop takes the place of the example's plain sort and all that follows it.
example_with_batches() {
  block 1 | sed '/sorter\.sort(/,$d'
  block 2 | sed 's/^./  &/'
  echo '}'
}

drawn_in_batches="bind solid material 3
  draw lawn
  draw park
bind solid material 12
  draw road
bind solid material 300
  draw bakery"

releases_and_prints "$drawn_in_batches" <<END
must only panic explicitly

$(example_with_batches)
END
