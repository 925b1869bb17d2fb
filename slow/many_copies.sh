#!/bin/sh
# Runs test/many_copies.py at its full size, which takes about three minutes. From the project's top:
#
#     stet build && slow/many_copies.sh
set -e
top=$PWD
folder=$(mktemp -d)
trap 'rm -r "$folder"' EXIT
cd "$folder"
REPORTS=10000 PORT=${PORT:-8094} PROGRAM=${PROGRAM:-$top/tmp/main} "$top/test/many_copies.py"
