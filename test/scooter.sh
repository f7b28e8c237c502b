#!/bin/sh
# Runs the scooter example through the built program, $PROGRAM.
set -eu
examples=$(dirname "$0")/../examples

expect() {
  expected=$1
  shift
  actual=$("$PROGRAM" scooters "$@")
  [ "$actual" = "$expected" ] || { echo "$*: expected '$expected', but got '$actual'"; exit 1; }
}

expect '' init $(cat "$examples/scooter.options")
expect '' load "$examples/scooter.rules"
expect 20229120 count
expect 207360 count --with motor_750w --without seat
expect '' save spring
expect '1,393 -> 140 nodes after 3,871 swaps' reorder
expect 20229120 count --at spring
expect 207360 count --with motor_750w --without seat
expect 'ok: 140 nodes in 65 pages' check
