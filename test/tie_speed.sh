#!/bin/sh
# Speed is only promised of optimized code, so this builds the program that it times.
set -e
stet build test/speed/ties.stet -o tmp/tie_speed
tmp/tie_speed
