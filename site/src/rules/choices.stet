// How she wants one run's briefing.
import json { Json }
import ./heights { Height, in_meters, one_foot, one_meter }
import ./wording { Units }

pub const highest_field = 15_000 * one_foot

pub table Thickness | feet: Int | meters: Int {
  thin              | 200       | 50
  medium            | 500       | 100
  thick             | 1000      | 300
}

pub Thickness is Json

// Bands are round in whichever units are shown, so their true thickness changes with those.
pub fn Thickness.height(self, units: Units) -> Height {
  claim result > 0

  if units.height is :foot { @feet * one_foot } else { @meters * one_meter }
}

pub fn rows_name(thickness: Thickness?, units: Units) -> Text {
  thickness.map(it => units.length(in_meters(it.height(units)))) else "Each layer"
}

// With no thickness there's a row for each layer. The ceiling is above sea level if there's a field
// elevation, and otherwise above the launch point.
pub type Choices {
  pub readonly thickness: Thickness? = none,
  pub readonly field_elevation: Height? = none,
  pub readonly ceiling: Height? = none,
}
  claim is_allowed(@field_elevation, @ceiling)

pub Choices is Json

fn is_allowed(field_elevation: Height?, ceiling: Height?) -> Bool {
  field = field_elevation else 0
  0 <= field <= highest_field and (ceiling is none or (ceiling else 0) > field)
}

pub fn Choices.new() -> Choices {
  claim result.thickness is none and result.field_elevation is none and result.ceiling is none

  Choices {}
}

// The height that the briefing gives to the launch point.
pub fn Choices.field(self) -> Height { @field_elevation else 0 }

pub type Setting = rows(Thickness?) | field_elevation(Height?) | ceiling(Height?)

pub type Refusal =
  | not_whole
  | too_large
  | field_out_of_range
  | field_not_below(ceiling: Height)
  | ceiling_not_above(field: Height)

pub fn Choices.refusal(self, setting: Setting) -> Refusal? {
  claim (result is none) == match setting {
    :rows(_) => true
    :field_elevation(field) => is_allowed(field, @ceiling)
    :ceiling(ceiling) => is_allowed(@field_elevation, ceiling)
  }

  match setting {
    :field_elevation(some(field)) if not (0 <= field <= highest_field) => :field_out_of_range
    :field_elevation(some(field)) if @ceiling is some(ceiling) and ceiling <= field =>
      :field_not_below(ceiling)
    :ceiling(some(ceiling)) if ceiling <= @field() => :ceiling_not_above(@field())
    else => none
  }
}

pub fn Choices.with_setting(self, setting: Setting) -> Choices {
  claim if @refusal(setting) is not none { result == self }
  claim if @refusal(setting) is none {
    (result.thickness, result.field_elevation, result.ceiling) == match setting {
      :rows(thickness) => (thickness, @field_elevation, @ceiling)
      :field_elevation(field) => (@thickness, field, @ceiling)
      :ceiling(ceiling) => (@thickness, @field_elevation, ceiling)
    }
  }

  if @refusal(setting) is not none { return self }
  match setting {
    :rows(thickness) => Choices { ..self, thickness }
    :field_elevation(field_elevation) => Choices { ..self, field_elevation }
    :ceiling(ceiling) => Choices { ..self, ceiling }
  }
}

// Whole feet or meters. Commas count only between thousands, since "12,5" may be meant as 12.5.
pub fn read_height(typed: Str, units: Units) -> Height {
  entry = typed.trim()
  digits = entry.replace(",", "")
  if digits.is_empty() or not digits.bytes.all(c => c.is_digit()) { fail Refusal.not_whole }
  whole = digits.parse_digits(10) else fail Refusal.too_large
  if entry.has(',') and entry != whole.with_commas() { fail Refusal.not_whole }
  whole.checked_mul(if units.height is :foot { one_foot } else { one_meter })
    else fail Refusal.too_large
}

pub fn Refusal.reason(self, units: Units) -> Text {
  match self {
    :not_whole => "Type a whole number of {if units.height is :foot { "feet" } else { "meters" }}, "
      + "with no sign or point."
    :too_large => "That number is too large."
    :field_out_of_range => "A field elevation is 0 to {units.length(in_meters(highest_field))}."
    :field_not_below(ceiling) =>
      "The field has to be below the ceiling, which is {units.length(in_meters(ceiling))}."
    :ceiling_not_above(field) =>
      "The ceiling has to be above the field, which is at {units.length(in_meters(field))}."
  }
}
