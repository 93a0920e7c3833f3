// Finds room for the text on the printed drawing. Distances are in the drawing's units.
import markup

pub data Spot { x: Int, y: Int }
pub data Bounds { left: Int, top: Int, right: Int, bottom: Int }

pub type Anchor = start | middle | end

// `scale` is the width of its letters, in percent of the small font's.
pub table Font | scale: Int | ascent: Int {
  small        | 100        | 10
  plain        | 117        | 12
  area_name    | 117        | 12
  bar_name     | 125        | 12
  lamp_number  | 125        | 12
}

// `y` is the text's baseline.
pub data Label { text: Text, font: Font, x: Int, y: Int, anchor: Anchor = :middle }

const descent = 3

// Kept clear at each end of a label, so that two aren't read as one.
const padding = 2

// The browser chooses the typeface, so these are enough for a wide one, in the small font.
fn letter_width(char: Char) -> Int {
  match char {
    'M' | 'W' | 'm' | 'w' => 13
    '0'..='9' | 'a'..='z' | ' ' | ',' | '.' | '-' | '/' => 8
    'A'..='Z' => 10
    ' '..='~' => 13
    else => 16
  }
}

pub fn Label.bounds(self) -> Bounds {
  width = (@text.char_list().sum(char => letter_width(char)) * @font.scale).ceil_div(100)
  left = match @anchor {
    :start => @x
    :middle => @x - width / 2
    :end => @x - width
  }

  Bounds {
    left: left - padding,
    top: @y - @font.ascent,
    right: left + width + padding,
    bottom: @y + descent,
  }
}

pub fn Label.svg(self) -> Html {
  (x, y, anchor, text) = (@x, @y, @anchor.name, @text)
  match @font {
    :small => "<text x=\"{x}\" y=\"{y}\" font-size=\"12\" text-anchor=\"{anchor}\">{text}</text>\n"
    :plain => "<text x=\"{x}\" y=\"{y}\">{text}</text>\n"
    :area_name => "<text x=\"{x}\" y=\"{y}\" fill=\"dimgray\">{text}</text>\n"
    :bar_name =>
      "<text x=\"{x}\" y=\"{y}\" font-weight=\"bold\" text-anchor=\"{anchor}\">{text}</text>\n"
    :lamp_number => "<text x=\"{x}\" y=\"{y}\" font-weight=\"bold\">{text}</text>\n"
  }
}

pub fn Spot.around(self, reach: Int) -> Bounds {
  Bounds { left: @x - reach, top: @y - reach, right: @x + reach, bottom: @y + reach }
}

fn Spot.squared_distance(self, other: Spot) -> Int { (@x - other.x).pow(2) + (@y - other.y).pow(2) }

fn Bounds.overlaps(self, other: Bounds) -> Bool {
  @left < other.right and other.left < @right and @top < other.bottom and other.top < @bottom
}

// A reader takes a label to be about the nearest thing, going by its anchor or by its middle.
fn Label.could_be_taken_for(self, rival: Spot, owner: Spot, middle: Int) -> Bool {
  rival != owner and [@x, middle].any(x => {
    seen_at = Spot { x, y: @y - 5 }
    seen_at.squared_distance(rival) <= seen_at.squared_distance(owner)
  })
}

// The room on a page of this size, and whether any label has had to be left off it.
pub type Layout {
  width: Int,
  height: Int,
  taken: List<Bounds> = [],
  pub readonly has_left_any_off: Bool = false,
}

pub fn Layout.new(width: Int, height: Int) -> Layout { Layout { width, height } }

pub fn Layout.keep_clear(edit self, bounds: Bounds) { @taken.push(bounds) }

// Takes the first of a label's choices that's on the page, is clear of all that's been placed, and
// is nearer to its owner than to any of the rivals.
pub fn Layout.fit(edit self, choices: [Label], owner: Spot, rivals: [Spot]) -> Label? {
  for label in choices {
    bounds = label.bounds()
    middle = (bounds.left + bounds.right) / 2
    is_on_page =
      bounds.left >= 0 and bounds.right <= @width and bounds.top >= 0 and bounds.bottom <= @height
    if is_on_page
        and not @taken.any(other => other.overlaps(bounds))
        and not rivals.any(rival => label.could_be_taken_for(rival, owner, middle)) {
      @keep_clear(bounds)
      return label
    }
  }

  @has_left_any_off = true
  none
}
