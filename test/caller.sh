#!/bin/sh
# Checks what a program that adds the package is told, and that it has none of our proofs to redo.
# It would have to redo them all, for minutes, if a `pub` function had a `proved require`.
# Then checks that README.md's example prints what it says.
set -e
package=$(pwd)
caller=$(mktemp -d)
trap 'rm -rf "$caller"' EXIT
cd "$caller"

cp "$package/package.stet" .
mkdir src
cat > src/main.stet <<'END'
import korean/hangul

fn main() {
  var index = hangul.Index([hangul.join(hangul.split("달걀"))])
  index.add("닭")
  Console.print("{index.search("닭").size} {index.suggest("닭")[0].group == hangul.Group.exact}")
}
END

stet add "$package" korean/hangul > added.txt 2>&1
stet prove -v --time-limit 30 > proved.txt 2>&1
if grep 'may not terminate' added.txt || grep 'deps/' proved.txt; then exit 1; fi
test "$(stet run src/main.stet)" = "2 true"

fenced() { sed -n "/^\`\`\`$1\$/,/^\`\`\`\$/p" "$package/README.md" | sed '1d;$d'; }
fenced stet > src/main.stet
stet run src/main.stet > printed.txt
fenced text | diff - printed.txt
