#!/bin/sh
# Adds the package to a new project, and runs and proves README.md's example there. An importer
# proves some of the claims again, more strictly and without proofs/found/, so a proof that passes
# here can still fail for them. Run this from the package's folder. It takes a few minutes.
set -e
package=$PWD
work=$(mktemp -d)
trap 'rm -rf "$work"' EXIT

stet new "$work/user" tool empty
cd "$work/user"
rm -f src/main.tests
sed -n '/^```stet$/,/^```$/p' "$package/README.md" | sed '/^```/d' >src/main.stet
stet add "$package" community/lottery
stet run src/main.stet >"$work/output.txt"
grep '^audited: ' "$work/output.txt"
stet prove --fresh
stet prove deps
