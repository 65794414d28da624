// A short way to write dates in tests.
import time { Date }

pub fn march(day: Int) -> Date { Date { year: 2026, month: 3, day } }
