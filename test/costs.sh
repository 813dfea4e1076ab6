#!/bin/sh
# Checks the limits on time and memory, for the topics that are named or else for all of them, side
# by side. The limits are for an optimized build, and `stet test` would run a script that's written
# in Stet as a development build.
set -e
folder=$(mktemp -d)
trap 'rm -rf "$folder"' EXIT
stet build bench/costs.stet -o "$folder/costs"

topics=${*:-$("$folder/costs")}
for topic in $topics; do
  "$folder/costs" "$topic" >"$folder/$topic.log" 2>&1 && touch "$folder/$topic.passed" &
done
wait

status=0
for topic in $topics; do
  if [ ! -e "$folder/$topic.passed" ]; then
    echo "$topic failed:"
    cat "$folder/$topic.log"
    status=1
  fi
done
exit $status
