fn tenths_text(tenths: Int) -> Text { "{(tenths / 10).with_commas()}.{tenths % 10}" }

pub fn kilograms(grams: Int) -> Text { "{tenths_text((grams + 50) / 100)} kg" }
pub fn centimeters(millimeters: Int) -> Text { "{tenths_text(millimeters)} cm" }

expect [0, 149, 150, 1_234_560].map(kilograms) == ["0.0 kg", "0.1 kg", "0.2 kg", "1,234.6 kg"]
expect centimeters(95) == "9.5 cm"

// This follows a number of pieces, unless they're loose or there aren't any.
pub fn tray_note(trays: Int?) -> Text {
  if trays is some(count) and count > 0 { " ({count.with_noun("tray", "trays")})" } else { "" }
}
