// The JSON bodies that the tests send. A field that's none is left out, so that the server's own
// default is tested.
import json { Json }
import time { Date }

// A date in March 2027. Day 0 is the last of February, and those past 31 run on into later months.
pub fn march(day: Int) -> Text {
  "{Date.parse("2027-02-28")?.plus_days(day) else panic("that's a date")}"
}

data AbsenceBody is Json { from: Text, until: Text, replacement: Text? }

pub fn absence_json(from: Int, until: Int, replacement: Text? = none) -> Text {
  json.encode(AbsenceBody { from: march(from), until: march(until), replacement })
}

pub fn grounding_json(from: Int, until: Int) -> Text {
  json.object().put("from", march(from)).put("until", march(until)).finish()
}

data OutageBody is Json {
  kind: Text,
  name: Text,
  from: Text,
  until: Text,
  usable: Int?,
  defer: List<Text>?,
}

pub fn outage_json(
  kind: Str,
  name: Str,
  from: Int,
  until: Int,
  usable: Int? = none,
  defer: List<Text>? = none,
) -> Text {
  json.encode(OutageBody { kind, name, from: march(from), until: march(until), usable, defer })
}
