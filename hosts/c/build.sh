#!/bin/sh
# build.sh FOLDER NAME...: builds the library, and each named C caller, in FOLDER.
# It runs in the package's folder.
set -eu

work=$1
shift

stet build --lib c twophase.stet -o "$work/lib"

for name in "$@"; do
  cc -O2 -Wall -Wextra -Werror -iquote "$work/lib" "hosts/c/$name.c" "$work/lib/twophase_rt.c" \
    "$work/lib/libtwophase.a" -pthread -o "$work/$name"
done
