#!/bin/sh
# Adds the library to a new program, as its users would, and asks it a question.
set -eu

project=$(cd "$(dirname "$0")/.." && pwd)
stet new kiosk tool empty
cd kiosk
stet add "$project" center/custodians
cp "$project/sample/register.txt" src/

cat > src/main.stet <<'END'
import time { Date }
import center/custodians { read_register, recalls }

const register: [u8] = embed "register.txt"

fn main() {
  archive = read_register(register.utf8_lossy()).on(Date { year: 2025, month: 9, day: 20 })
  for due in recalls(archive) { Console.print("{due.label} from {due.loan.borrower}") }
}
END

stet run src/main.stet > answer
[ "$(cat answer)" = "cd-7 from Island Radio" ]
