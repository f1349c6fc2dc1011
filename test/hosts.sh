#!/bin/sh
# Builds the library and its C callers, and runs their tests. It runs in the package's folder.
set -eu

work=$(mktemp -d)
trap 'rm -rf "$work"' EXIT

stet build --lib c twophase.stet -o "$work/lib"

compile() {
  cc -O2 -Wall -Wextra -Werror -iquote "$work/lib" "hosts/c/$1.c" "$work/lib/twophase_rt.c" \
    "$work/lib/libtwophase.a" -pthread -o "$work/$1"
}

compile payroll
sh hosts/c/payroll_test.sh "$work/payroll" "$work/payroll-data"

compile payroll_disk_test
"$work/payroll_disk_test" "$work/disk-data"

compile api_test
"$work/api_test"
