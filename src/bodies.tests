// The JSON bodies that the tests send. A field that's none is left out, so that the server's own
// default is tested.
import json { Json }
import time { Date }

// A date in March 2027. Day 0 is the last of February, and those past 31 run on into later months.
pub fn march(day: Int) -> Text {
  "{Date.parse("2027-02-28")?.plus_days(day) else panic("that's a date")}"
}

data Member is Json { worker: Text, sleeps: Text, essential: Bool, arrive: Text?, depart: Text? }

fn member(word: Str) -> Member {
  (marked, dates) = word.cut(':')
  (arrive, depart) = (dates else "").cut('-')
  Member {
    worker: marked.trim_chars(ascii_set("?*")),
    sleeps: if marked.has('*') { "day" } else { "night" },
    essential: not marked.has('?'),
    arrive: arrive.to_int().map(day => march(day)),
    depart: depart?.to_int().map(day => march(day)),
  }
}

data JobBody is Json {
  title: Text,
  department: Text,
  priority: Text,
  arrive: Text,
  depart: Text,
  team: List<Member>,
  replaces: Text?,
  defer: List<Text>?,
}

// A job whose title is its team. In `team`, "bo?" isn't essential, "cy*" sleeps by day, and
// "di:3-5" has dates of her own, either of which may be left out.
pub fn job_json(
  team: Str,
  arrive: Int,
  depart: Int,
  priority: Str = "normal",
  department: Str = "deck",
  replaces: Text? = none,
  defer: List<Text>? = none,
) -> Text {
  json.encode(JobBody {
    title: team.first_bytes(200),
    department,
    priority,
    arrive: march(arrive),
    depart: march(depart),
    team: team.words().map(word => member(word)),
    replaces,
    defer,
  })
}

data AbsenceBody is Json { from: Text, until: Text, replacement: Text? }

pub fn absence_json(from: Int, until: Int, replacement: Text? = none) -> Text {
  json.encode(AbsenceBody { from: march(from), until: march(until), replacement })
}

pub fn grounding_json(from: Int, until: Int) -> Text {
  json.object().put("from", march(from)).put("until", march(until)).finish()
}

data OutageBody is Json {
  kind: Text,
  name: Text,
  from: Text,
  until: Text,
  usable: Int?,
  defer: List<Text>?,
}

pub fn outage_json(
  kind: Str,
  name: Str,
  from: Int,
  until: Int,
  usable: Int? = none,
  defer: List<Text>? = none,
) -> Text {
  json.encode(OutageBody { kind, name, from: march(from), until: march(until), usable, defer })
}
