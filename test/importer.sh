#!/bin/sh
# Runs the README's example in a project of its own, and checks that it's left nothing to prove. A
# `proved require` anywhere in this package would have to be proved again by each importer.
set -eu

package=$PWD
scratch=$(mktemp -d)
trap 'rm -rf "$scratch"' EXIT

cd "$scratch"
stet new user tool empty
cd user
stet add "$package" drives/fieldplan
sed -n '/^```stet$/,/^```$/p' "$package/README.md" | sed '/^```/d' > src/main.stet
sed -n '/^The mode changes/,/^\[demo/s/^    //p' "$package/README.md" > ../expected

stet prove
stet run src/main.stet > ../printed
diff ../expected ../printed
