#!/bin/sh
# Has a C program sort frames on a thread with 64 KiB of stack. Stet's own tests get 64 MiB.
set -e

work=$(mktemp -d)
trap 'rm -rf "$work"' EXIT

stet build test/host/engine.stet --lib c -o "$work/engine"
cc -O2 -iquote "$work/engine" test/host/host.c "$work/engine/libengine.a" -pthread -o "$work/host"
timeout 60 "$work/host"
