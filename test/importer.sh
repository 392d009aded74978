#!/bin/sh
# Adds the package to a new project, and proves a program there that mustn't panic. An importer
# proves only some of the package's claims, so a guard that's proved here may not be proved there.
set -eu

package=$PWD
project=$(mktemp -d)
trap 'rm -rf "$project"' EXIT
cd "$project"
stet new . tool empty
stet add "$package" local/enough

cat > src/main.stet <<'END'
must not panic

import local/enough { Bundle, Requirement }

fn main() {
  need = Requirement.at_least(Bundle<Text>.of([("small", Env.args().size)]))
  Console.print("{need.largest_insufficient()}")
}
END

stet prove
