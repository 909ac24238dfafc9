#!/bin/sh
# A caller that saves the package's types has a record of which module declared each one. If a type
# moves to another, that caller stops compiling. This releases such callers, each with its record
# from an older version. Never accept those records again, or this would show nothing.
. test/common.sh

for caller in saved_tables saved_answers; do
  (
    new_project tool empty
    copy_source "$callers/$caller/src/main.stet" src/main.stet
    cp -R "$callers/$caller/saved" .
    stet release
    diff -r "$callers/$caller/saved" saved
  )
done
