#!/bin/sh
# An importer proves the package's claims again, and a proof that passes here can fail there. So
# this proves a program that makes every public call, and relies on what each one promises.
. test/common.sh

new_project tool empty
copy_source "$callers/importer.stet" src/main.stet
copy_source "$samples" src/samples.stet

# An importer has neither proofs/ nor the proofs that this machine has cached for the package.
stet prove --fresh
