#!/bin/sh
# Runs test/large.py with a full list. Most of its time goes on hashing 10,000 passwords.
# Usage: slow/longest_list.sh PROGRAM
set -e
program=$(realpath "$1")
script=$(realpath "$(dirname "$0")/../test/large.py")
folder=$(mktemp -d)
trap 'rm -r "$folder"' EXIT
cd "$folder"
PROGRAM=$program PORT=${PORT:-18080} "$script" 10000
