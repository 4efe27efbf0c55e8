#!/bin/sh
# Checks that an ordinary `stet prove` proves every claim, in a new copy with an empty cache. The
# thorough run can't show that, since it searches on where this one gives up.
set -eu

work=$(mktemp -d)
trap 'rm -rf "$work"' EXIT

mkdir "$work/copy"
cp -R ./*.stet ./*.tests demo proofs test "$work/copy"
cd "$work/copy"
STET_CACHE="$work/cache" stet prove --time-limit none
