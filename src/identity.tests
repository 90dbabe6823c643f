import ./samples { punctuation_marks }

fn id_in(header: Str) -> (Text, Text) {
  id = read(Headers.parse("{header}\n\n"))
  (id.number, id.station)
}

test "the headers name the bulletin, ahead of the subject" {
  expect id_in("x-bulletin-number:  42 \nX-Origin-Station: w1aw\nSubject: Bulletin 7 de K1AB")
    == ("42", "w1aw")
  expect id_in("X-Bulletin-Number: 42\nX-Origin-Station:\nSubject: Bulletin 7 de K1AB")
    == ("42", "K1AB")
}

test "the subject names the bulletin if the headers don't" {
  subject = each(
    "Bulletin 42 de W1AW",
    "BULLETIN 42 FROM W1AW: Flood",
    "[net] [a:b] bulletin 42 de W1AW, flood",
    "=?utf-8?Q?Bulletin_42_de_W1AW?=",
  )
  expect id_in("Subject: {subject}") == ("42", "W1AW")
}

test "a reply, or mail that lacks a number or a station, isn't a bulletin" {
  subject = each("", "Re: Bulletin 42 de W1AW", "Bulletin board from Ann", "Bulletin 42 de .", "[a")
  expect id_in("Subject: {subject}") fails Reason.unidentified
  expect id_in("X-Bulletin-Number: 42") fails Reason.unidentified
}

test "a repeated header has to agree with itself" {
  header = "X-Bulletin-Number: 42\nX-Origin-Station: W1AW"
  expect id_in("{header}\nX-Origin-Station: w1aw") == ("42", "W1AW")
  expect id_in("{header}\nX-Bulletin-Number: 43") fails Reason.ambiguous
}

test "a garbled number or station in a header is refused" {
  garbled = each("=?utf-8?Q?4=FF?=", "=?utf-8?Q?4=0A2?=", "4\u{1b}2")
  expect id_in("X-Bulletin-Number: {garbled}\nX-Origin-Station: W1AW") fails Reason.garbled
  expect id_in("X-Bulletin-Number: 42\nX-Origin-Station: {garbled}") fails Reason.garbled
}

test "a garbled number or station in a subject is refused" {
  subject = each("Bulletin_4=FF_de_W1AW", "Bulletin_42_de_W1=FF")
  expect id_in("Subject: =?utf-8?Q?{subject}?=") fails Reason.garbled
}

test "the first word of a longer name isn't a station" {
  name = each("the Red Cross", "Shelter 1: Beds", "St. Mary", "2nd Battalion", "14:00 today")
  expect id_in("Subject: Bulletin 7 from {name}") fails Reason.unidentified
}

test "punctuation beside a number or a call isn't part of it" {
  subject = each("42 de W1AW,flood", "42 de W1AW!", "42 de W1AW—Flood", "42, de W1AW")
  expect id_in("Subject: Bulletin {subject}") == ("42", "W1AW")
}

table Station | spelled: Str | is_call: Bool {
  plain       | "W1AW"       | true
  ssid        | "kb1def-7"   | true
  portable    | "VE3/W1AW"   | true
  foreign     | "2E0ABC"     | true
  addressed   | "W1GW.#CT"   | true
  tactical    | "EOC"        | false
  numbered    | "Shelter 1"  | false
  named       | "Red Cross"  | false
  town        | "Troy, NY"   | false
  street      | "5th Street" | false
}

test "a subject gives its whole number and station or none, and a call is always found" {
  number = each("42", "ARLB007", "1,000", "4.2")
  station = each(Station.all)
  (before, after) = each(("", ""), ("(", ")"), ("<", ">"), ("\"", "\""))
  ending = each("", ".", "!", ": Flood", " Flood", ",Flood", "; Flood", "(fixed)", "–Flood")
  subject = "Bulletin {number}{each("", ",", ".")} de {before}{station.spelled}{after}{ending}"
  found = id_in("Subject: {subject}") catch reason {
    expect reason == :unidentified and not station.is_call
    return
  }

  expect found.0 == number and found.1 == station.spelled
}

test "a name that's alone before the colon is a station, though it's no call" {
  expect id_in("Subject: Bulletin 7 de EOC{each("", ".", ": Flood warning")}") == ("7", "EOC")
}

const marks_or_none: List<Text> = punctuation_marks + ["", "...", "(\"", "”!"]

test "no punctuation around a number is part of it, but a question mark is" {
  (before, after) = (each(marks_or_none), each(marks_or_none))
  for number in ["42", "4-2", "42[a]", "42(a)", "(a)42", "42<a(1)>", "42（a）", "4?2"] {
    expected = (if before == "?" { "?" } else { "" }) + number + if after == "?" { "?" } else { "" }
    expect id_in("Subject: Bulletin {before}{number}{after} de W1AW") == (expected, "W1AW")
  }
}

test "no punctuation around a station is part of it" {
  (before, after) = (each(marks_or_none), each(marks_or_none))
  for call in ["W1AW", "W1AW-7", "W1GW.#CT", "W1AW[2]"] {
    for ending in ["", " Flood", ",Flood", "...Flood", "…Flood", "(fixed)"] {
      expect id_in("Subject: Bulletin 42 de {before}{call}{after}{ending}") == ("42", call)
    }
  }

  expect id_in("Subject: Bulletin 42 de {before}EOC{after}: Flood") == ("42", "EOC")
}

test "punctuation may stand apart from a number or a call sign" {
  subject = each("# 42 de W1AW", "42 - de W1AW", "« 42 » de « W1AW »", "42 de - W1AW - Flood")
  expect id_in("Subject: Bulletin {subject}") == ("42", "W1AW")
}

test "dropping punctuation makes no number or station of something else" {
  subject = each(
    "4 2 de W1AW",
    "4 ? de W1AW",
    "42:Flood de W1AW",
    "42 de ???",
    "42 de ??? Flood",
    "42 de : K1ABC is down",
    "42 de #5",
    "42 de Shelter ?",
    "42 de EOC…Flood",
  )
  expect id_in("Subject: Bulletin {subject}") fails Reason.unidentified
}

test "a bracket stays only if its partner is inside" {
  (spelled, number) =
    each(("[42(a]", "42(a"), ("42[a.].", "42[a.]"), ("42[]", "42"), ("4[2]3]", "4[2]3"))
  expect id_in("Subject: Bulletin {spelled} de W1AW") == (number, "W1AW")
}

test "a header's punctuation is part of its value" {
  mark = each(punctuation_marks)
  expect id_in("X-Bulletin-Number: {mark}42{mark}\nX-Origin-Station: {mark}W1AW{mark}")
    == ("{mark}42{mark}", "{mark}W1AW{mark}")
}
