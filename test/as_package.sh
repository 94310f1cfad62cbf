#!/bin/sh
# Adds the library to a new project, as its users would, and runs the README's example there.
set -eu

library=$(cd "$(dirname "$0")/.." && pwd)
folder=$(mktemp -d)
trap 'rm -rf "$folder"' EXIT

cd "$folder"
stet new till tool empty
cd till
stet add "$library" lima/tips
sed 's|^import tips/|import lima/tips/|' "$library/examples/handover.stet" > src/main.stet
stet run > printed.txt
printf 'Ana 33.33\nBeto 16.67\n' | diff - printed.txt
