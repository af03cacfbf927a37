#!/bin/sh
# Proves all of this package's claims as a user can, in a project that has added it. proofs/found
# isn't copied there, so this takes over a minute. Run it from the top folder.
set -eu

package=$PWD
project=$(mktemp -d)
trap 'rm -rf "$project"' EXIT
cd "$project"

stet new . tool empty > /dev/null
stet add "$package" local/poset
stet prove deps
