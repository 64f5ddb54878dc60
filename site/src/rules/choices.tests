import ./sample_runs { chosen, feet }

test "a height is typed as whole feet or meters" {
  expect read_height(each("1250", "1,250", " 1250 ", "01250"), :aviation) == feet(1250)
  expect read_height("381", each(Units.metric, :scientific)) == feet(1250)
  expect read_height("0", :aviation) == 0
}

test "any other entry is refused" {
  typed = each("", " ", "12.5", "1250.0", "12,5", "1,25,0", ",", "-5", "+5", "1e3", "1 250", "5 ft")
  expect read_height(typed, :aviation) fails Refusal.not_whole
  expect read_height("9".repeat(each(17, 40)), :aviation) fails Refusal.too_large
}

test "a height is read as it's shown, and is shown as it was typed" (whole: u32, units: Units) {
  height = read_height("{whole}", units)
  expect units.length_figure(in_meters(height)) == Int(whole).with_commas()
  expect read_height(Int(whole).with_commas(), units) == height
}

test "a field is from 0 to 15,000 ft" {
  for field in [0, feet(15_000), 4572 * one_meter] {
    expect Choices().with_setting(:field_elevation(field)).field_elevation == field
  }

  for field in [-one_foot, feet(15_001), 4573 * one_meter] {
    expect Choices().refusal(:field_elevation(field)) == Refusal.field_out_of_range
  }

  expect Refusal.field_out_of_range.reason(:metric) == "A field elevation is 0 to 4,572 m."
}

test "the ceiling stays above the field, whichever of them is changed" {
  choices = chosen(field: 1250, ceiling: 1750)
  expect choices.refusal(:ceiling(feet(1250)))?.reason(:aviation)
    == "The ceiling has to be above the field, which is at 1,250 ft."
  expect choices.refusal(:field_elevation(feet(1750)))?.reason(:aviation)
    == "The field has to be below the ceiling, which is 1,750 ft."
  expect choices.with_setting(:ceiling(381 * one_meter)) == choices
  expect choices.with_setting(:ceiling(feet(1251))).ceiling == feet(1251)
  expect choices.with_setting(:field_elevation(none)).ceiling == feet(1750)
  expect Choices().refusal(:ceiling(0)) is not none
}
