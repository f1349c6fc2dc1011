#!/bin/sh
# Tests the built library from C, at its largest sizes too. It runs in the package's folder.
set -eu

work=$(mktemp -d)
trap 'rm -rf "$work"' EXIT

sh hosts/c/build.sh "$work" api_test
"$work/api_test"
