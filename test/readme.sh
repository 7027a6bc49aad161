#!/bin/sh
# Runs README.md's example in a new project, and checks that it prints what README.md says.
set -e
package=$PWD
folder=$(mktemp -d)
trap 'rm -rf "$folder"' EXIT

first_block() {
  awk -v fence="\`\`\`$1" 'on && /^```/ { exit } on; $0 == fence { on = 1 }' "$package/README.md"
}

stet new "$folder/example" tool empty
cd "$folder/example"
stet add "$package" you/treestream
first_block stet > main.stet
stet run main.stet > printed.txt
first_block text | diff - printed.txt
