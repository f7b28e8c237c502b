#!/bin/sh
# Loads a catalog whose options are declared in a bad order through the built program, $PROGRAM.
set -eu
. "$(dirname "$0")/program.sh"

expect '' loaded init $(cat "$examples/catalog.options")
expect 'line 32: 2,882 -> 389 nodes after 31,205 swaps
line 38: 2,572 -> 281 nodes after 32,005 swaps
line 50: 2,097 -> 432 nodes after 33,277 swaps
line 59: 2,129 -> 810 nodes after 34,504 swaps
line 68: 2,549 -> 632 nodes after 35,835 swaps' loaded load --trace "$examples/catalog.rules"
expect 19128700439585382912 loaded count

expect '' stepwise init $(cat "$examples/catalog.options")
while read -r rule; do expect '' stepwise rule "$rule"; done < "$examples/catalog.rules"
expect "$("$PROGRAM" loaded order)" stepwise order
"$PROGRAM" loaded check

# Options that no rule mentions don't put off the first pass.
expect '' padded init $(cat "$examples/catalog.options") $(seq -f o%g 3000)
"$PROGRAM" padded load --trace "$examples/catalog.rules" > trace
grep -q '^line 32: 2,882 -> 389 nodes' trace
expect 'limit 2,000, next pass above 2,000' padded auto
