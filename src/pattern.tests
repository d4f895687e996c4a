import time { Date }

fn date_in(pattern: Str, name: Str) -> Text {
  parsed = Pattern.read(pattern) else panic("not a pattern")
  if parsed.date_in(name) is some(date) { "{date}" } else { "no match" }
}

test "the date is read in any layout" {
  expect date_in(`orders_{YYYY-MM-DD}.csv`, "orders_2027-03-01.csv") == "2027-03-01"
  expect date_in(`{DD.MM.YY}`, "01.03.27") == "2027-03-01"
  expect date_in(`*_{MMDDYYYY}_??.gz`, "büro_03012027_é1.gz") == "2027-03-01"
  expect date_in(`a\*b?{YYMMDD}`, "a*bc270301") == "2027-03-01"
}

test "the whole name has to match, with a date that exists" {
  name = each("", "a_2027-02-30.csv", "a_2027_03_01.csv", "b_2027-03-01.csv", "a_2027-03-01.csv.gz")
  expect date_in(`a_{YYYY-MM-DD}.csv`, name) == "no match"
}

test "the leftmost date that fits is taken" {
  expect date_in(`*{YYYYMMDD}*`, "20270301_made_20270302") == "2027-03-01"
  expect date_in(`*{YYYYMMDD}.csv`, "20270301_made_20270302.csv") == "2027-03-02"
}

test "a temporary name matches only if the pattern spells it out" {
  name = each(".a20270301.csv.Xk3f9Q", "a20270301.csv.part", "a20270301.tmp", "a20270301.csv~")
  expect date_in(`*{YYYYMMDD}*`, name) == "no match"
  expect date_in(`.a{YYYYMMDD}.tmp`, ".a20270301.tmp") == "2027-03-01"
}

test "no wildcard matches an upload's temporary ending" {
  ending = each(".tmp", ".part", ".partial", ".filepart", ".crdownload", "~")
  expect date_in(`a{YYYYMMDD}*`, "a20270301.csv{ending}") == "no match"
}

test "a pattern needs exactly one whole date, and no folder" {
  text = each(
    "a.csv",
    `{YYYYMM}`,
    `{YYYMMDD}`,
    `{YYMMDDYY}`,
    `{YYYY*MMDD}`,
    `{YYMMDD}{YYMMDD}`,
    `}YYMMDD{`,
    `in/{YYMMDD}`,
  )
  expect Pattern.read(text) is none
}

test "any date is found again in a name that was made from it" (date: Date) {
  expect date_in(`a*_{YYYY-MM-DD}_*`, "a1_{date}_2") == "{date}"
}

test "a name that matches has the date's digits in it" (name: Text) {
  found = date_in(`*{YYYY-MM-DD}*`, name)
  expect found == "no match" or name.contains(found)
}
