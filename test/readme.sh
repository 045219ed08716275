#!/bin/sh
# Releases all of the code in README.md, just as a user would copy it.
set -e

. test/game/new.sh

# Prints one of the README's blocks of Stet, counting from 1.
block() {
  awk -v wanted="$1" '/^```/ { inside = /stet/ && ++count == wanted; next } inside' \
    "$package/README.md"
}

# A new block needs a release below.
test -z "$(block 3)"

# The drawing loop takes the place of the example's `sort` and all that follows it.
example_with_batches() {
  block 1 | sed '/sorter\.sort(/,$d'
  block 2 | sed 's/^./  &/'
  echo '}'
}

# A real game's sprites aren't known until it runs, so a proof can't rely on there being four.
with_any_sprites() {
  sed 's/^  ]$/  ].flat_map(sprite => List.filled(1 + Env.args().size, sprite))/'
}

drawn_in_order="lawn
park
road
bakery"

drawn_in_batches="bind solid material 3
  draw lawn
  draw park
bind solid material 12
  draw road
bind solid material 300
  draw bakery"

block 1 | releases_and_prints "$drawn_in_order"

releases_and_prints "$drawn_in_batches" <<END
must only panic explicitly

$(example_with_batches)
END

releases_and_prints "$drawn_in_batches" <<END
must only panic explicitly

$(example_with_batches | with_any_sprites)
END

releases_and_prints "$drawn_in_order" <<END
must only panic explicitly

$(block 1 | with_any_sprites)
END

releases_and_prints "$drawn_in_batches" <<END
must not panic

$(example_with_batches | with_any_sprites | sed 's/else panic(.*)/else fail BadFrame {}/')

type BadFrame {}
END
