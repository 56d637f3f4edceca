// What the platform has to put people in.
import ./calendar { Span }

// The name of a station, a cabin or the like. It's used in paths, so it has few kinds of character.
pub type Code = Text
  where 1 <= it.size <= 32 and it.bytes.all(is_code_byte),
    "must be 1 to 32 lower-case letters, digits or hyphens"

fn is_code_byte(byte: u8) -> Bool { byte is 'a'..='z' | '0'..='9' | '-' }

pub type Places = Int where 1 <= it <= 1_000

// A lifeboat station.
pub data Station { places: Places }

// On the whole platform.
pub const most_beds = 1_000

pub type Beds = Int where 1 <= it <= 16

// Whoever sleeps in a cabin has their lifeboat place at its station.
pub data Cabin { beds: Beds, station: Code }

pub type Facility = cabin | station
pub type Usable = Int where 0 <= it <= 1_000

// On these nights, at most `usable` of a cabin's beds or a station's places can be used.
pub data Outage { kind: Facility, name: Code, usable: Usable, nights: Span }
