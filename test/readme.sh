#!/bin/sh
# Runs README.md's examples, as separate programs of a user's own project.
set -e
package=$(pwd)
project=$(mktemp -d)
trap 'rm -rf "$project"' EXIT
cd "$project"

for file in $(sed -n 's/^```.* file=//p' "$package/README.md"); do
  sed -n "/^\`\`\`.* file=$file\$/,/^\`\`\`\$/p" "$package/README.md" | sed '1d;$d' > "$file"
done

cp "$package/package.stet" .
stet add "$package" agency/audience
stet run compare.stet > printed.txt
diff compare.txt printed.txt

stet build nightly.stet --dev -o nightly
stet build roll_up.stet --dev -o roll_up
for day in $(seq 0 29); do ./nightly "$day"; done
./roll_up > printed.txt
diff roll_up.txt printed.txt

# A misnamed day stops the roll-up before it prints any figure.
cp video-8.audience video-7.audience
status=0
./roll_up > printed.txt 2> logged.txt || status=$?
cat logged.txt
test "$status" = 1
test ! -s printed.txt
grep -q 'day 7 has the wrong label: "video day 8"$' logged.txt

stet build one_cutoff.stet --dev -o one_cutoff
./one_cutoff > printed.txt
diff one_cutoff.txt printed.txt
