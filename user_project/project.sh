# A script reads this with `.`, and is then in an empty project that has added the package. A user's
# release proves some of the package's claims again, for their own items and `shape_of`, so it can
# fail even though `stet prove` passes here.

package=$PWD
user=$package/user_project
project=$(mktemp -d)
trap 'rm -rf "$project"' EXIT
cd "$project"

stet new . tool empty
stet add "$package" local/rectpack
cp -R "$user/helpers" "$user/size_functions" .

# Releases the program that's in this file, as out/main.
release() {
  echo "Releasing $1"
  cp "$1" src/main.stet
  stet release
}

# Checks that the release prints these lines.
prints() {
  out/main > printed.txt
  printf '%s\n' "$@" | diff - printed.txt
}

# Checks that the release prints nothing, and stops with a message that has the first argument in
# it. The other arguments are the program's.
stops_at() {
  message=$1
  shift
  if out/main "$@" > printed.txt 2> logged.txt; then
    echo "it should have stopped at: $message"
    exit 1
  fi

  cat logged.txt
  grep -qF "$message" logged.txt
  diff /dev/null printed.txt
}
