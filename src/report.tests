import tasks
import ./command/registers { sample_register }
import ./register { read_register }

// Changes one byte of the sample, or cuts it off there. A loop that stops making progress runs into
// the limits and fails this test.
test "a damaged register doesn't hang or crash the reader or a report" (
  position: u16,
  new_byte: u8?,
) {
  var input = copy sample_register.bytes
  index = Int(position) % input.size
  if new_byte is some(byte) { input[index] = byte } else { input.truncate(index) }
  input.push('\n')  // Otherwise a cut would be refused before any answer was tried.
  _ = tasks.isolated(limits: tasks.Limits { cpu: :total(1s), memory: 1 << 28 }, () => {
    history = read_register(input.utf8_lossy()) catch _ { return "" }
    archive = history.on(Date { year: 2026, month: 1, day: 12 })
    recall_report(archive)
      + uses_report(archive)
      + (availability_report(archive, "tape-14", "lesson") catch _ { "" })
      + (availability_report(archive, "tape-14", "skul") catch _ { "" })
  })
}
