# Each script begins by sourcing this. It moves to a new project that has added the package, as a
# user's would, and removes that project when the script ends.

package=$PWD
project=$(mktemp -d)
trap 'rm -rf "$project"' EXIT
cd "$project"
stet new . tool empty
stet add "$package" local/slices
