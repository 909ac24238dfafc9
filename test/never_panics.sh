#!/bin/sh
# Releases and runs a new program that makes each public call under `claim never panics`. That claim
# asks more than `must not panic`, since it allows no recursion, however shallow.
. test/common.sh

new_project tool empty
copy_source "$callers/never_panics.stet" src/main.stet
copy_source "$samples" src/samples.stet

stet release
out/main > printed
diff - printed <<'END'
9.870000 to 10.047500
9.780000 to 10.067500
0.020000 and 0.012500
END
