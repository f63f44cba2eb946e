#!/bin/sh
# Adds the package to new projects, and proves, releases and runs each. A caller proves some of the
# package's claims again, so one that's proved in this project can still stop its release.
#
# Each argument is one caller, as in `test/callers.sh "clean join" translate`.
set -eu

package=$PWD
scratch=$(mktemp -d)
trap 'rm -rf "$scratch"' EXIT

# A new user has nothing in their cache, and ours would hide a proof that takes a long search.
export STET_CACHE="$scratch/cache"

# The code in a main that uses a call. To translate, it has to make a map too.
code_for() {
  case $1 in
    clean) echo 'Console.print(pathclean.clean("a//b/../c", :posix))' ;;
    join) echo 'Console.print(pathclean.join("/a/b", "../c", :posix))' ;;
    relative) echo 'Console.print(pathclean.relative("/a/b", "/a/c", :posix))' ;;
    confine) echo 'Console.print(pathclean.confine("/srv", "a/../b", :posix))' ;;
    path_map) echo '_ = pathclean.path_map([("C:", "/")]) catch bad { Console.print("{bad}") }' ;;
    translate) printf '%s\n' \
      'map = pathclean.path_map([(`C:\proj`, "/work")])' \
      'Console.print(pathclean.translate(map, "/work/a.c", :posix))' ;;
  esac
}

# What that code prints.
output_of() {
  case $1 in
    clean) echo 'a/c' ;;
    join) echo '/a/c' ;;
    relative) echo '../c' ;;
    confine) echo '/srv/b' ;;
    path_map) echo "pair 1: a folder isn't absolute" ;;
    translate) printf '%s\n' 'C:\proj\a.c' ;;
  esac
}

# Checks a new project whose main uses these calls.
check_caller() {
  echo "A caller of: $*"
  project=$(mktemp -d "$scratch/XXXXXX")/caller
  cd "$scratch"
  stet new "$project" tool empty > /dev/null
  cd "$project"
  stet add "$package" you/pathclean

  {
    printf 'import you/pathclean\n\nfn main() {\n'
    for call; do code_for "$call" | sed 's/^/  /'; done
    echo '}'
  } > src/main.stet

  stet prove
  stet prove --thorough
  stet release
  out/main > "$scratch/printed"
  for call; do output_of "$call"; done | diff - "$scratch/printed"

  if [ -e proofs ]; then
    echo "The caller was left to keep the package's proofs:" proofs/*/*
    exit 1
  fi
}

if [ $# -eq 0 ]; then set -- translate "clean join relative confine path_map translate"; fi
for calls; do check_caller $calls; done
