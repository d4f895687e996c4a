#!/bin/sh
# Runs the built program, $PROGRAM, on more folders than it may have files open. It starts in an
# empty folder.
set -eu

today=$(date -u +%F)
feeds=
for number in $(seq 300); do
  mkdir "in$number"
  printf 'whole' > "in$number/orders_$today.csv"
  feeds="$feeds${feeds:+,}
    {\"name\": \"orders$number\", \"folder\": \"in$number\", \"pattern\": \"orders_{YYYY-MM-DD}.csv\",
     \"from\": \"$today\", \"days\": [\"mon\", \"tue\", \"wed\", \"thu\", \"fri\", \"sat\", \"sun\"],
     \"due\": \"10:00\", \"due_on\": \"next_day\", \"settle\": \"0s\"}"
done
echo "{\"zone\": \"UTC\", \"feeds\": [$feeds]}" > calendar.json

# This sets the hard limit too, so the program can't raise it.
(ulimit -n 256 && exec "$PROGRAM" --once calendar.json state) > board
on_time=$(grep -c "$today  on time" board || true)
[ "$on_time" = 300 ] || { echo "expected 300 deliveries on time, but got:"; cat board; exit 1; }
