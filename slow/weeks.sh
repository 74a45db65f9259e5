#!/bin/sh
# Runs test/long.sh on three weeks, which is 35 GB and more than 2^32 frames. PROGRAM has to be the
# built program's full path.
set -e

project=$(cd "$(dirname "$0")/.." && pwd)
folder=$(mktemp -d)
trap 'rm -r "$folder"' EXIT
cd "$folder"
DAYS=21 sh "$project/test/long.sh"
cat report
