#!/bin/sh
# Builds and runs the programs of this folder that are named. Their limits are for optimized builds,
# and `stet test` would run a script that's written in Stet as a development build.
set -e
folder=$(mktemp -d)
trap 'rm -rf "$folder"' EXIT
for name in "$@"; do
  stet build "costs/$name.stet" -o "$folder/$name"
  "$folder/$name"
done
