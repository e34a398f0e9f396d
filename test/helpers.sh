# For scripts that try the package in a program of their own. It has no #! line, so it isn't run as
# a test.

package=$PWD
scratch=$(mktemp -d)
trap 'rm -rf "$scratch"' EXIT

# Creates a program with no source files, in a folder of this name, and goes there.
start_importer() {
  stet new "$scratch/$1" tool empty
  cd "$scratch/$1"
  rm src/*
}

add_package() {
  stet add "$package" warehouse/profiles
}

# Adds the package, proves the program, and checks that it prints this.
prove_and_expect() {
  add_package
  stet prove --thorough
  test "$(stet run src/main.stet)" = "$1"
}
