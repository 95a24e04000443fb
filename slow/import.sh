#!/bin/sh
# Adds the package to a new project, and runs and proves README.md's example there. An importer
# proves some of the claims again, more strictly and without proofs/found/, so a proof that passes
# here can still fail for them. Run this from the package's folder. It takes a few minutes.
set -e
package=$PWD
work=$(mktemp -d)
trap 'rm -rf "$work"' EXIT

stet new "$work/user" tool empty
cd "$work/user"
rm -f src/main.tests

# Prints README.md's block of this kind.
block() { sed -n "/^\`\`\`$1\$/,/^\`\`\`\$/p" "$package/README.md" | sed '/^```/d'; }

block stet >src/main.stet
stet add "$package" community/lottery >"$work/added.txt" 2>&1

# An importer shouldn't be warned of a guard that could panic, or a loop that may not end.
if grep -E 'guard|loop' "$work/added.txt"; then exit 1; fi

stet run src/main.stet >"$work/output.txt"
block text | diff - "$work/output.txt"

# The example only withdraws. These make the other calls, and rest claims of their own on the
# package's.
cat >>src/main.stet <<'END'

pub fn withdraw(edit camp: lottery.Lottery, ids: [Text]) -> List<Text> {
  claim fails == any id in ids { not (old camp).has_id(id) }
  claim if succeeds { result.all_distinct(id => id) }
  claim if succeeds {
    every id: Text {
      result.has(id) == (camp.winners().has(id) and not (old camp).winners().has(id))
    }
  }

  camp.withdraw(ids)
}

pub fn grow(edit camp: lottery.Lottery, ids: [Text], late: lottery.Batch, places: Places) {
  claim every id in (old camp).winners() { camp.winners().has(id) }

  _ = camp.reinstate(ids)
  _ = camp.add_late_entries(late.entries, late.numbers)
  _ = camp.change_places(places)
}

pub fn accounts(camp: lottery.Lottery) -> List<lottery.Account> {
  claim every told in result { camp.bears_out(told) }

  camp.accounts()
}
END
stet prove --fresh
stet prove deps
