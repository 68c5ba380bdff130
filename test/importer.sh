#!/bin/sh
# Runs the README's examples in a project of their own, and checks that it's left nothing to prove.
# A `proved require` anywhere in this package would have to be proved again by each importer.
set -eu

package=$PWD
scratch=$(mktemp -d)
trap 'rm -rf "$scratch"' EXIT

cd "$scratch"
stet new user tool empty
cd user
stet add "$package" drives/fieldplan
echo '  may use tasks' >> package.stet

# Tries the example under a heading. What it prints is the indented text that follows it.
try_example() {
  sed -n "/^$1\$/,/^## /p" "$package/README.md" > ../section
  sed -n '/^```stet$/,/^```$/p' ../section | sed '/^```/d' > src/main.stet
  sed -n '/^```$/,$s/^    //p' ../section > ../expected

  stet prove
  stet run src/main.stet > ../printed
  diff ../expected ../printed
}

try_example '## Make a change'
try_example '## Sequences'
try_example '## Retries'
