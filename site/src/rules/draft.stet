// A sighting that's being typed on the keypad.
import json { Json }
import ./angles { Bearing, Elevation, full_circle }
import ./run { Sighting }
import ./wording { degrees }

pub table Field | label: Str  | whole_digits: Int {
  bearing       | "Bearing"   | 3
  elevation     | "Elevation" | 2
}

pub Field is Json

pub type Digit = Int where 0 <= it <= 9
pub type Key = digit(Digit) | point | erase

pub data Draft is Json { bearing: Text = "", elevation: Text = "", field: Field = :bearing }

// A draft that's ready to save as these angles.
pub fn Draft.of(sighting: Sighting) -> Draft {
  Draft {
    bearing: degrees(sighting.bearing),
    elevation: degrees(sighting.elevation),
    field: :elevation,
  }
}

// What stops a draft from being a sighting.
pub data Problem { field: Field, advice: Text }

pub fn Draft.typed(self, field: Field) -> Str {
  if field is :bearing { @bearing } else { @elevation }
}

pub fn Draft.is_empty(self) -> Bool { @bearing.is_empty() and @elevation.is_empty() }

pub fn Draft.press(edit self, key: Key) {
  if key is :erase and @elevation.is_empty() { @field = :bearing }
  text = after_key(@typed(@field), key, @field)
  if @field is :bearing { @bearing = text } else { @elevation = text }
}

// The point puts itself in once the whole degrees are full, which saves a gloved press.
fn after_key(text: Str, key: Key, field: Field) -> Text {
  (whole, tenths) = text.cut('.')
  match key {
    :erase => text.first_bytes(max(text.size - 1, 0))
    :point if text.is_empty() => "0."
    :point if tenths is none => "{text}."
    :digit(digit) if tenths is none and whole.size < field.whole_digits => "{text}{digit}"
    :digit(digit) if (tenths else "").is_empty() => "{whole}.{digit}"
    else => text
  }
}

fn to_tenths(text: Str) -> Int? {
  (whole, tenths) = text.cut('.')
  (try whole.parse_digits(10)) * 10 + (tenths?.parse_digits(10) else 0)
}

// When a sighting is being corrected, a field that's left blank keeps what it had.
pub fn Draft.read_bearing(self, earlier: Sighting?) -> Bearing {
  tenths = to_tenths(@bearing)
    else earlier?.bearing
    else fail Problem { field: :bearing, advice: "Type the bearing first." }
  if tenths == full_circle { return 0 }
  Bearing.of(tenths) else fail Problem { field: :bearing, advice: "A bearing is 0° to 360°." }
}

fn Draft.read_elevation(self, earlier: Sighting?) -> Elevation {
  tenths = to_tenths(@elevation)
    else earlier?.elevation
    else fail Problem { field: :elevation, advice: "Type the elevation too." }
  Elevation.of(tenths)
    else fail Problem { field: :elevation, advice: "An elevation is 0.1° to 90°." }
}

pub fn Draft.read(self, earlier: Sighting?) -> Sighting {
  // Typing alone never marks a sighting as kept, and an angle that's left blank stays as it was.
  claim if succeeds { result.kept_over is none }
  claim if succeeds and @bearing.is_empty() { result.bearing == earlier?.bearing }
  claim if succeeds and @elevation.is_empty() { result.elevation == earlier?.elevation }

  // Any two angles in range are taken, each as its own.
  claim if to_tenths(@bearing) is some(bearing) and to_tenths(@elevation) is some(elevation) {
    succeeds == (0 <= bearing <= 3600 and 1 <= elevation <= 900)
      and if succeeds {
        result.bearing == bearing % 3600 and result.elevation == elevation
      }
  }

  Sighting { bearing: @read_bearing(earlier), elevation: @read_elevation(earlier) }
}

// The angle that's read is the one that the keypad shows.
pub proof fn an_angle_reads_as_shown(whole: Int, tenth: Digit) {
  require 0 <= whole <= 999
  claim to_tenths("{whole}") == whole * 10
  claim to_tenths("{whole}.{tenth}") == whole * 10 + tenth
}
