#!/bin/sh
# Expert tables have to be published within 10 seconds. Stet's own tests only have a simulated clock.
set -e
mkdir -p tmp
stet build bench/publishing.stet -o tmp/publishing
{
  tmp/publishing expert 12 100
  tmp/publishing expert 200 1
  tmp/publishing block 100 1
  tmp/publishing expert 200 1 0.05
  tmp/publishing expert 200 1 0.2
  tmp/publishing block 100 1 0.05
} > tmp/publishing_times

# Each line ends with "up to N ms".
awk '{ print } !/: 0 of [1-9]/ || $(NF - 1) > 10000 { bad = 1 } END { exit bad || NR != 30 }' \
  tmp/publishing_times
