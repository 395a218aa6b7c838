test "durations are read in each form that sacct prints" {
  expect parse_duration("02:03") == 123
  expect parse_duration("01:02:03") == 3723
  expect parse_duration("2-01:02:03") == 176_523
  expect parse_duration("00:07.000") == 7
  expect parse_duration("00:07.001") == 8
}

test parse_milliseconds {
  "1-00:00:07" => 86_407_000
  "00:07.004"  => 7004
  "00:07.5"    => 7500
  "00:07.0001" => 7001
}

test "a malformed or huge duration is refused" {
  expect parse_duration(each("", "5", "1-02:03", "00:60", "-1:00", "1:2:3:4", "00:01.")) is none
  expect parse_duration("4000000000-00:00:00") is none
}

test "a queue's limit is read with or without days, and with any number of hours" {
  expect QueueLimit.read("00:01:00")?.seconds == 60
  expect QueueLimit.read("1-00:02:00")?.seconds == 86_520
  expect QueueLimit.read(each("168:00:00", "7-00:00:00", "6-24:00:00"))?.seconds == 604_800
}

test "a queue's limit has to be a whole time, in whole minutes and above zero" {
  for text in [
    "", "4h", "240", "04:00", "1-04:00", "1:04:00:00", "4:00:00", "04:0:00", "04:000:00", "04:00:0",
    "04:00:30", "04:00:00.0", "04:60:00", "00:00:00", "0-00:00:00", "-04:00:00", "+4:00:00",
    "04:+1:00", " 04:00:00", "1-1-04:00:00", "UNLIMITED", "4000000000-00:00:00",
  ] {
    expect QueueLimit.read(text) is none
  }
}

test "sizes are read in any unit, and round up" {
  expect parse_memory("0") == 0
  expect parse_memory("1048577") == 2
  expect parse_memory("1024K") == 1
  expect parse_memory("1025K") == 2
  expect parse_memory("1.50G") == 1536
  expect parse_memory("2T") == 2_097_152
}

test "a malformed or huge size is refused" {
  expect parse_memory(each("", "G", "-1G", "4X", "éG", "99999999999P")) is none
}

expect format_duration(176_523) == "2-01:02:03"
expect format_memory(2048) == "2G"
expect format_memory(2049) == "2049M"

test "what's printed reads back as the same amount" (seconds: Seconds, size: Mebibytes) {
  expect parse_duration(format_duration(seconds)) == seconds
  expect parse_memory(format_memory(size)) == size
}
