import ./people { People }

fn subject(text: Str) -> Subject { Subject.of(Wording.of(text, People())) }

fn devices(text: Str) -> Text { subject(text).device_labels().join(" ") }

test "device numbers are found however they're written" {
  expect devices("LT-4471's dock, prn04 and printer 7") == "LT-4471 PRN-04 PRN-7"
  expect devices("asset #90210 (laptop 4471)") == "#90210 #4471"
  expect devices("PRN-04 is printer 4") == "PRN-04"
  expect devices("laptop 4471 is NB-4471") == "NB-4471"
}

test "versions, times and error codes aren't devices" {
  expect devices("win11 and O365 gave error 809 (0x8004) at 10am on floor 3, even with 2fa") == ""
}

test "a device is recognized by its number alone, but not under another prefix" {
  table_of_cases = [
    ("lt4471", true),
    ("laptop 4471", true),
    ("it's 4471", true),
    ("PRN-4471", false),
    ("LT-4472", false),
  ]
  for (text, is_shared) in table_of_cases {
    expect subject(text).shares_device(subject("LT-4471 died")) == is_shared
    expect subject("LT-4471 died").shares_device(subject(text)) == is_shared
  }

  expect not subject("error 809").shares_device(subject("error 809"))
  expect not subject("at 4").shares_device(subject("PRN-4"))
}

test "a bare number is looked up with its device, whether or not a word says that it's one" {
  bare = subject(each("laptop 4471", "4471 is dead"))
  expect bare.terms.has("4471") and not subject("LT-4471").terms.has("4471")
  expect bare.keywords().has("4471") and subject("LT-4471").keywords().has("4471")
}

test "different words for one thing give the same topic, and endings don't count" {
  expect subject("out of toner").topics == subject("can't print").topics
  expect subject("it keeps updating").terms == subject("try the updates").terms
  expect not subject("anyone for lunch?").is_technical()
}

test "a number after a device's word is its own, unless it counts something" {
  word = each("laptop", "printer", "PC", "monitor", "machine")
  number = each(1, 3, 20, 120)
  for unit in "times,seconds,mins,minutes,hour,hours,day,days,weeks,months,years".split(',') {
    expect (unit, devices("I had the {word} {number} {unit} ago")) == (unit, "")
  }

  for rest in ["", " is dead", " times out", " today", ", hours ago"] {
    expect (rest, subject("{word} {number}{rest}").devices.size) == (rest, 1)
  }
}
