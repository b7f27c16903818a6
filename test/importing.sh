#!/bin/sh
# Proves, releases and runs programs that import the package, as its users do. A proof that passes
# here can fail there, where it's made again for the program's own labels and visitors.
set -eu

package=$(pwd)
scratch=$(mktemp -d)
trap 'rm -rf "$scratch"' EXIT

stet new "$scratch/app" tool empty
cd "$scratch/app"
stet add "$package" local/tileclip

# The program is on standard input, and the argument is what it should print.
check() {
  cat > src/main.stet
  stet prove
  stet release
  out/main > "$scratch/printed"
  printf '%s\n' "$1" | diff - "$scratch/printed"
}

# README.md's first block of code in a language.
readme_block() {
  sed -n "/^\`\`\`$1\$/,/^\`\`\`\$/p" "$package/README.md" | sed '1d; /^```$/,$d'
}

readme_block stet | check "$(readme_block text)"
