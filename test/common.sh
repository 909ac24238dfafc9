# The scripts here begin by reading this file, which has no #! line so that it isn't run as one.
set -eu

package=$PWD
callers=$package/tests/callers
samples=$package/tests/samples.stet

# Moves to a new project that has added the package, and removes it when the script ends. The
# arguments are those of `stet new`.
new_project() {
  project=$(mktemp -d)
  trap 'rm -rf "$project"' EXIT
  cd "$project"
  stet new . "$@" > /dev/null
  stet add "$package" chip/setuphold > /dev/null
}

# Copies a Stet file into the new project, where the package is imported by a longer name.
copy_source() {
  sed 's|^import setuphold|import chip/setuphold|' "$1" > "$2"
}
