#!/bin/sh
# Runs README.md's nightly save and its roll-up, as separate programs of a user's own project.
set -e
package=$(pwd)
project=$(mktemp -d)
trap 'rm -rf "$project"' EXIT
cd "$project"

for file in nightly.stet roll_up.stet roll_up.txt; do
  sed -n "/^\`\`\`.* file=$file\$/,/^\`\`\`\$/p" "$package/README.md" | sed '1d;$d' > "$file"
done

cp "$package/package.stet" .
stet add "$package" agency/audience
stet build nightly.stet --dev -o nightly
stet build roll_up.stet --dev -o roll_up
for day in $(seq 0 29); do ./nightly "$day"; done
./roll_up > printed.txt
diff roll_up.txt printed.txt
