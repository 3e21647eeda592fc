#!/bin/sh
# Runs test/largest.py with as many links as the quota allows, which takes about two minutes.
# Give it the built server's path. It listens on PORT, or else on 8091.
set -e
PROGRAM=$(realpath "$1")
script=$(realpath "$(dirname "$0")/../test/largest.py")
folder=$(mktemp -d)
trap 'rm -rf "$folder"' EXIT
cd "$folder"
PROGRAM=$PROGRAM PORT=${PORT:-8091} LINKS=100000 "$script"
