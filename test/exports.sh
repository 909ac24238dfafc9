#!/bin/sh
# Wraps the package in a new library, releases that for Python, Rust and Go, and calls it.
. test/common.sh

new_project package empty --name flow
copy_source "$callers/exports.stet" flow.stet
copy_source "$samples" samples.stet

for language in python rust go; do
  stet release flow.stet --lib "$language" -o "dist/$language"
done

python3 -m zipfile -e dist/python/*.whl wheel
PYTHONPATH=wheel python3 "$callers/exports.py"
