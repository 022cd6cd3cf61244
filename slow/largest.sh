#!/bin/sh
# Runs test/load.py at the server's quotas. Give it the built server's full path and a free port.
set -e
load="$(cd "$(dirname "$0")/../test" && pwd)/load.py"
folder=$(mktemp -d)
trap 'rm -r "$folder"' EXIT
cd "$folder"
PROGRAM=$1 PORT=$2 "$load" --full
