# Makes an empty program that has added the package, as a user would, and goes to its folder. That's
# removed on exit, and $package is the package's own folder.
#
# Other scripts source this from the project's top. It has no #! line, so it isn't run as a test.
package=$PWD
scratch=$(mktemp -d)
trap 'rm -rf "$scratch"' EXIT
stet new "$scratch/user" tool empty
cd "$scratch/user"
stet add "$package" net/send_buffer

# Prints the README's first block of code in a language ($2) under a heading ($1).
readme_block() {
  sed -n "/^## $1\$/,\$p" "$package/README.md" | sed "1,/^\`\`\`$2\$/d" | sed '/^```$/,$d'
}
