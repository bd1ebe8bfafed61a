#!/bin/sh
# Builds each example in README.md as a user would. It has to give no warnings, and print the text
# that's shown below it.
set -eu
package=$(pwd)
work=$(mktemp -d)
trap 'rm -rf "$work"' EXIT

# Prints README.md's nth block of a language.
block() {
  awk -v fence="\`\`\`$1" -v wanted="$2" '
    /^```/ { is_inside = $0 == fence && ++count == wanted; next }
    is_inside
  ' "$package/README.md"
}

stet new "$work/user" tool empty > /dev/null
cd "$work/user"
stet add "$package" local/reasons > /dev/null
for n in $(seq "$(grep -c '^```stet' "$package/README.md")"); do
  block stet "$n" > src/main.stet
  if ! stet build > "$work/build.txt" 2>&1 || grep -qi warning "$work/build.txt"; then
    cat "$work/build.txt"
    exit 1
  fi

  tmp/main > "$work/printed.txt"
  block text "$n" | diff - "$work/printed.txt"
done
