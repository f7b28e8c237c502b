#!/bin/sh
# Runs the built program, $PROGRAM, on a diagram that's larger than its cache, and on a deep one.
set -eu
. "$(dirname "$0")/program.sh"
flags='--cache-pages 2048'

# With all the a's asked first, n pairs take 3 * 2^n - 3 nodes. Side by side, they take 3 * n.
expect '' wide init $(seq -f a%g 17) $(seq -f b%g 17)
expect '' wide auto off
for i in $(seq 17); do echo "a$i iff b$i"; done > rules
expect '' wide load rules
expect 'ok: 393,213 nodes *' wide check
expect 131072 wide count
expect '393,213 -> 51 nodes *' wide reorder
expect 'ok: 51 nodes *' wide check
expect 131072 wide count

expect '' deep init $(seq -f o%g 10000)
echo "one_of($(seq -s, -f o%g 10000))" > rules
expect '' deep load rules
expect 10000 deep count
expect '*o9999 no?o10000 yes' deep choices --with o10000
expect '' deep save spring
expect '' deep rename o10000 last
expect '*o9999 no?last yes' deep choices --with last
expect '*o9999 no?o10000 yes' deep choices --at spring --with o10000
expect 'ok: 19,999 nodes *' deep check
