#!/bin/sh
# Adds the library to a new program, as its users would, and asks it a question.
set -eu

project=$(cd "$(dirname "$0")/.." && pwd)
stet new kiosk tool empty
cd kiosk
stet add "$project" center/custodians
cp "$project/sample/register.txt" src/

cat > src/main.stet <<'END'
import time { Date }
import center/custodians { read_register, recalls }

const register: [u8] = embed "register.txt"

fn main() {
  archive = read_register(register.utf8_lossy()).on(Date { year: 2025, month: 9, day: 20 })
  for due in recalls(archive) { Console.print("{due.label} from {due.loan.borrower}") }
}
END

stet run src/main.stet > answer
[ "$(cat answer)" = "cd-7 from Island Radio" ]

# The example in README.md works when it's pasted in as it stands.
sed -n '/^```stet$/,/^```$/p' "$project/README.md" | grep -v '^```' > src/main.stet
cat >> src/main.stet <<'END'

const sample: [u8] = embed "register.txt"

fn main() { Console.print(describe(sample.utf8_lossy(), Date { year: 2026, month: 3, day: 1 })) }
END

stet run src/main.stet > answer
diff - answer <<'END'
open: [12:00-20:00], ask: [custodian("Sera Moli"), community("Highlands")], recall: ["usb-1", "cd-7"]
END

# The compiler allows less of an installed package than of this one, so a caller's tests run here too.
sed -e 's|^import custodians|import center/custodians|' -e 's|\.\./sample/||' \
  "$project/test/library.tests" > src/library.tests
stet test src/library.tests
