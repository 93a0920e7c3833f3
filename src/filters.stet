// The color filters that the program knows by name. A lamp may have any other, which is drawn
// white.

// Red, green and blue, as a filter roughly looks.
pub type Tint = [Int; 3]

table Filter    | code: Str | title: Str       | tint: Tint {
  open_white    | ""        | "Open white"     | [255, 244, 224]
  straw         | "L103"    | "Straw"          | [255, 215, 140]
  pale_gold     | "L152"    | "Pale Gold"      | [255, 200, 160]
  full_orange   | "L204"    | "Full CT Orange" | [255, 180, 100]
  yellow        | "L101"    | "Yellow"         | [255, 235, 0]
  deep_orange   | "L158"    | "Deep Orange"    | [255, 120, 0]
  primary_red   | "L106"    | "Primary Red"    | [240, 10, 40]
  dark_pink     | "L111"    | "Dark Pink"      | [255, 130, 185]
  mauve         | "L126"    | "Mauve"          | [190, 20, 200]
  pale_lavender | "L136"    | "Pale Lavender"  | [225, 185, 240]
  dark_blue     | "L119"    | "Dark Blue"      | [20, 70, 255]
  full_blue     | "L201"    | "Full CT Blue"   | [170, 200, 255]
  steel_blue    | "L117"    | "Steel Blue"     | [150, 225, 255]
  primary_green | "L139"    | "Primary Green"  | [30, 190, 50]
}

fn find(code: Str) -> Filter? { Filter.all.first_where(filter => filter.code == code) }

pub fn tint(code: Str) -> Tint { (find(code) else Filter.open_white).tint }

pub fn describe(code: Str) -> Text {
  filter = find(code) else return code
  "{code} {filter.title}".trim()
}

// The known filter after this one, going round to open white.
pub fn next(code: Str) -> Text {
  filter = find(code) else return ""
  Filter.all[(Int(filter) + 1) % Filter.all.size].code
}

expect ["", "L103", "R02"].map(code => describe(code)) == ["Open white", "L103 Straw", "R02"]
expect ["", "L139", "R02"].map(code => next(code)) == ["L103", "", ""]
