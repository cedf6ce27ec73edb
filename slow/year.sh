#!/bin/sh
# Runs test/run.py with the most shifts that are allowed: 1,200 for each of 1,000 roles.
# Usage: slow/year.sh PROGRAM PORT
set -e
PROGRAM=$(realpath "$1")
script=$(realpath "$(dirname "$0")/../test/run.py")
folder=$(mktemp -d)
trap 'rm -r "$folder"' EXIT
cd "$folder"
PROGRAM=$PROGRAM PORT=$2 SHIFTS=1200 "$script"
