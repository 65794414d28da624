test parse_position {
  "0:00"                   => 0
  "4:05"                   => 245
  "90:00"                  => 5400
  "1:30:00"                => 5400
  "45"                     => none
  "4:5"                    => none
  "4:60"                   => none
  "-1:00"                  => none
  ":30"                    => none
  "1:00:00:00"             => none
  "9223372036854775807:00" => none
}

test format_position {
  0    => "0:00"
  3599 => "59:59"
  3600 => "1:00:00"
  3725 => "1:02:05"
}

test "a span reads back as it was written" (span: Span) { expect Span.parse("{span}") == span }

test "a span has two ends, and isn't empty or backward" {
  expect Span.parse(each("1:00", "1:00-", "1:00-1:00", "2:00-1:00", "0:00-1:00-2:00")) is none
}

fn merged(spans: Str) -> Text {
  parsed = spans.words().map(word => Span.parse(word) else panic("the test has a bad span"))
  merge(parsed).map(span => "{span}").join(" ")
}

test merged {
  ""                              => ""
  "0:11-0:20 0:00-0:10"           => "0:00-0:10 0:11-0:20"
  "0:10-0:20 0:00-0:10"           => "0:00-0:20"
  "0:00-0:10 0:00-0:10"           => "0:00-0:10"
  "0:00-0:30 0:05-0:10 0:20-0:25" => "0:00-0:30"
  "0:00-0:10 0:20-0:30 0:05-0:25" => "0:00-0:30"
}
