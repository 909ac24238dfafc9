# The scripts here begin by reading this file, which has no #! line so that it isn't run as one.
set -eu

package=$PWD
callers=$package/tests/callers

# Moves to a new project that has added the package, and removes it when the script ends. The
# arguments are those of `stet new`.
new_project() {
  project=$(mktemp -d)
  trap 'rm -rf "$project"' EXIT
  cd "$project"
  stet new . "$@" > /dev/null
  stet add "$package" chip/setuphold > /dev/null
}

# Copies tests/samples.stet to this folder of the new project, where the package has a longer name.
copy_samples() {
  sed 's|^import setuphold|import chip/setuphold|' "$package/tests/samples.stet" > "$1/samples.stet"
}
