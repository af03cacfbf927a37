# Adds this package to an empty project, as a user would, and goes to that project's folder. A script
# reads this with `.` from the package's top folder, which is then in $package.
set -eu

package=$PWD
project=$(mktemp -d)
trap 'rm -rf "$project"' EXIT
cd "$project"

stet new . tool empty > /dev/null
stet add "$package" local/poset
