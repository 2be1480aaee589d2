#!/bin/sh
# Runs test/largest_plans.py with all of its plans, on a new database. That takes over a minute.
set -eu
cd "$(dirname "$0")/.."
project=$PWD
stet build

scratch=$(mktemp -d)
trap 'rm -rf "$scratch"' EXIT
cd "$scratch"
unset DATABASE_URL
DATA=$scratch/data PROGRAM=$project/tmp/main PORT=${PORT:-8091} \
  "$project/kit/bin/with-database" python3 -B "$project/test/largest_plans.py" --all
