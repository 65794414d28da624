// The example in README.md.
import time { Date }
import ./availability { availability }
import ./dates { march }
import ./recall { recalls }
import ./register { read_register }

fn describe(register: Str, day: Date) -> Text {
  archive = read_register(register).on(day)
  found = availability(archive, "tape-14", "skul")
  open = found.stretches.filter(stretch => stretch.access is :open).map(stretch => stretch.span)
  "open: {open}, ask: {found.whom_to_ask()}, recall: {recalls(archive).map(due => due.label)}"
}

const sample: [u8] = embed "../sample/register.txt"

test "the library answers a question about the sample register" {
  expect describe(sample.utf8_lossy(), march(1))
    == `open: [12:00-20:00], ask: [custodian("Sera Moli"), community("Highlands")], recall: ["usb-1", "cd-7"]`
}
