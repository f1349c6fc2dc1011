#!/bin/sh
# Builds the payroll program, and runs its tests. It runs in the package's folder.
set -eu

work=$(mktemp -d)
trap 'rm -rf "$work"' EXIT

sh hosts/c/build.sh "$work" payroll payroll_disk_test
sh hosts/c/payroll_test.sh "$work/payroll" "$work/payroll-data"
"$work/payroll_disk_test" "$work/disk-data"
