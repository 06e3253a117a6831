# Releases the program on standard input as a user of the package would, and runs it. Only what the
# program prints goes to standard output. Run it with sh, from the project's top.
set -e
package=$PWD
folder=$(mktemp -d)
trap 'rm -rf "$folder"' EXIT
mkdir "$folder/src"
cp package.stet "$folder"
cd "$folder"

cat > src/main.stet
stet add "$package" local/predictmap >&2
stet release >&2
out/main
