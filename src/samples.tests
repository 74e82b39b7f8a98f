// The sheets, layouts, lists and frames that the tests of several modules share.
import ./fit { Align, Frame }
import ./shape { Length, Shape }

pub const a4_sheet: Str = embed "../examples/a4-21.json"
pub const letter_sheet: Str = embed "../examples/letter-30.json"
pub const round_sheet: Str = embed "../examples/a4-round-12.json"

// The file for a page with one label, which fills the page unless it's a round one with a diameter.
pub fn one_label_sheet(
  width: Str,
  height: Str,
  diameter: Str? = none,
  left_margin: Str = "0",
  top_margin: Str = "0",
  unit: Str = "mm",
) -> Text {
  sides = "\"width\": {width}, \"height\": {height}"
  label = if diameter is some(across) {
    "\"shape\": \"round\", \"diameter\": {across}"
  } else {
    "\"shape\": \"rectangle\", {sides}"
  }

  """
    \{"unit": "{unit}", "page": \{{sides}}, "label": \{{label}},
    "columns": 1, "rows": 1, "left_margin": {left_margin}, "top_margin": {top_margin}}
    """
}

// A layout with the sizes and the padding of the example for addresses.
pub fn address_layout(settings: Str) -> Text {
  `{"largest_size": 13, "smallest_size": 7, "padding_mm": 3, ` + settings + `}`
}

// It's too wide for one line of an address label.
pub const society = "The Royal Society for the Protection of Hedgerows and Verges"

pub const towns = "Town,County,Postcode,Country\nEly,Cambs,CB7,UK\nEly,,,\n,Kent,,\nEly, ,,UK\n"
  + "Ely,,CB7,\n\"Ely,\",,,\n"

// In micrometers. At 72 points, 1,000 font units are an inch.
pub const inch = 25_400

pub fn box(half_width: Length, half_height: Length, align: Align = :left) -> Frame {
  Frame { area: Shape { half_width, half_height, radius: 0 }, align }
}

pub fn disc(radius: Length, align: Align = :center) -> Frame {
  Frame { area: Shape { half_width: radius, half_height: radius, radius }, align }
}
