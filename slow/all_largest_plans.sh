#!/bin/sh
# Runs the scripts for the largest plans with all that they have, each on a new database. That takes
# a few minutes.
set -eu
cd "$(dirname "$0")/.."
project=$PWD
stet build

scratch=$(mktemp -d)
trap 'rm -rf "$scratch"' EXIT
cd "$scratch"
unset DATABASE_URL
for script in largest_plans most_cues; do
  DATA=$scratch/$script PROGRAM=$project/tmp/main PORT=${PORT:-8091} \
    "$project/kit/bin/with-database" python3 -B "$project/test/$script.py" --all
done
