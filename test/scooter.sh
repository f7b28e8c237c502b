#!/bin/sh
# Runs the scooter example through the built program, $PROGRAM.
set -eu
. "$(dirname "$0")/program.sh"

expect '' scooters init $(cat "$examples/scooter.options")
expect '' scooters load "$examples/scooter.rules"
expect 20229120 scooters count
expect 207360 scooters count --with motor_750w --without seat
expect '' scooters save spring
expect '1,393 -> 140 nodes after 3,871 swaps' scooters reorder
expect 20229120 scooters count --at spring
expect 207360 scooters count --with motor_750w --without seat
expect 'ok: 140 nodes in 65 pages' scooters check
