#!/bin/sh
# Runs the largest inputs. They're built first, since hashing them takes minutes without optimizing.
set -eu

folder=$(mktemp -d)
trap 'rm -rf "$folder"' EXIT

stet build bench/full_size.stet -o "$folder/full_size"
"$folder/full_size"
