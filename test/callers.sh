#!/bin/sh
# Proves, releases and runs programs that use the package, each in a new project as a user's would
# be. They are README.md's examples, which have to print what it shows, and the programs in
# callers/, whose `// Prints:` lines say what they have to print.
#
# A user's release proves some of the package's claims again, and that can fail where this project's
# own proofs pass. callers/README.md says how.
set -eu

package=$PWD
work=$(mktemp -d)
trap 'rm -rf "$work"' EXIT

fail() {
  echo "$name: $1" >&2
  exit 1
}

# Runs stet with its report in a log, which is only shown if it fails.
quietly() {
  stet "$@" 2>"$work/log" >"$work/output" || {
    cat "$work/output" "$work/log" >&2
    fail "stet $1 failed"
  }
}

# Releases the program on standard input, and leaves what it prints in $printed.
release() {
  name=$1
  cat >"$work/main.stet"
  quietly new "$work/$name" tool empty
  cd "$work/$name"
  quietly add "$package" acme/coreset
  sed 's|^import coreset|import acme/coreset|' "$work/main.stet" >src/main.stet
  quietly prove
  quietly release
  printed=$(out/main) || fail "the released program failed"
  quietly run
  [ "$printed" = "$(cat "$work/output")" ] || fail "it prints something else when it's released"
  echo "$name: released"
}

# What a release has to prove depends on what it calls, so each call is tried alone and together.
for name in $(sed -n 's/^pub fn \([a-z_]*\)(.*/\1/p' coreset.stet); do
  for caller in "callers/$name.stet" callers/every_call.stet; do
    grep -qs "coreset\.$name(" "$caller" || fail "$caller has to call it"
  done
done

# Prints README.md's fenced block of this language that has this number, counted from 1.
readme_block() {
  awk -v fence="\`\`\`$1" -v wanted="$2" '
    /^```/ { inside = $0 == fence && ++seen == wanted; next }
    inside
  ' "$package/README.md"
}

name=README.md
examples=$(grep -c '^```stet$' README.md) || fail "it has no example"
for number in $(seq "$examples"); do
  readme_block stet "$number" >"$work/example.stet"
  release "example_$number" <"$work/example.stet"
  [ "$printed" = "$(readme_block text "$number")" ] || fail "it printed \"$printed\""
done

for caller in "$package"/callers/*.stet; do
  release "$(basename "$caller" .stet)" <"$caller"
  [ "$printed" = "$(sed -n 's|^ *// Prints: ||p' "$caller")" ] || fail "it printed \"$printed\""
done
