# Helpers for scripts that use the package from a new program. Source this from the package's top.

package=$PWD
scratch=$(mktemp -d)
trap 'rm -rf "$scratch"' EXIT

# Makes a program called $1, whose main code is on standard input, and releases it with only the
# steps in README.md. $2 is its grant, if it has one. Prints what the release prints when it's run.
release_and_run() (
  cd "$scratch"
  {
    stet new "$1" tool empty
    cd "$1"
    stet add "$package" diary/moments
    if [ $# -gt 1 ]; then echo "  $2" >> package.stet; fi
    cat > src/main.stet
    stet release
  } >&2
  out/main
)
