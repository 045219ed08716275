#!/bin/sh
# Checks that any frame can be sorted on a thread with 64 KiB of stack. Stet's own tests get 64 MiB.
set -e

work=$(mktemp -d)
trap 'rm -rf "$work"' EXIT

# The rest is left for the thread's own data, the caller and the C library.
limit=$((56 * 1024))

# A C library's header has the compiler's count of the stack that its deepest chain of calls takes.
# That covers every frame, and the code for every kind of processor.
build() {
  folder=$work/$1
  shift
  stet build test/host/engine.stet --lib c -o "$folder" "$@"
  needed=$(sed -n 's/^#define engine_stet_own_stack //p' "$folder/engine.h")
  echo "the compiler counts $needed bytes of stack, and the limit is $limit"
  test "$needed" -le "$limit"
}

build native
build arm --target aarch64-linux-gnu

cc -O2 -iquote "$work/native" test/host/host.c "$work/native/libengine.a" -pthread -o "$work/host"
timeout 60 "$work/host"
