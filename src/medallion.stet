// The prize for a landing: the bubble's frost, set in enamel, with a color for each crystal.
import colors { ColorSupport }
import vectors { vec2 }
import ./bubble { Bubble, radius }
import ./contact
import ./flight { Flight, down }
import ./garden { Goal }
import ./lattice { Point }
import ./picture { Picture, coverage }
import ./portrait
import ./shell { Cell }
import ./tint { Tint, hex }

pub table Metal | color: u32 {
  pewter        | 0x8f969c
  bronze        | 0xcd8548
  silver        | 0xd5dde8
  gold          | 0xf2c14e
}

// The color of a metal's words. Of 16 colors, the nearest to bronze and to pewter are too dark.
pub fn Metal.word_tint(self, palette: ColorSupport) -> Tint {
  match self {
    :bronze if palette is :ansi16 => tint.amber
    :pewter if palette is :ansi16 => tint.mist
    else => hex(@color)
  }
}

table prize(goal: Goal) -> Metal {
  :near   => :bronze
  :middle => :silver
  :far    => :gold
}

pub type Medallion {
  pub readonly bubble: Bubble,
  pub readonly metal: Metal,
  pub readonly garden: garden.Number,
  pub readonly post: Goal,
  pub readonly time: Duration,
}
  // No code can make one of a bubble whose underside wouldn't bear a landing.
  claim contact.judge(@bubble.touches(down)) is :holds

// This is the only way to get a medallion.
pub fn Medallion.of(flight: Flight) -> Medallion? {
  // **A landing, and nothing else.** The medallion has the bubble just as it landed.
  claim (result is not none) == (flight.outcome is :landed(_))
  claim if result is some(won) { identical(won.bubble, flight.bubble) }

  :landed(post) = flight.outcome else return none
  Medallion {
    bubble: flight.bubble,
    metal: if post == flight.goal { prize(post) } else { :pewter },
    garden: flight.garden.number,
    post,
    time: bubble.tick * flight.ticks_aloft,
  }
}

// A melted crystal isn't counted.
pub fn Medallion.crystal_count(self) -> Size {
  Set.of(@bubble.shell.cells.filter_map(cell => cell.crystal())).size
}

pub type Percent = Int where 0 <= it <= 100

// All that's said of a medallion in words, in the whole numbers of its caption.
pub data Label {
  metal: Metal,
  garden: garden.Number,
  post: Goal,
  crystals: Size,
  frost: Percent,
  seconds: Size,
}

pub fn Medallion.label(self) -> Label {
  frost = (@bubble.shell.stiffness() * 100.0).round().to_int(0, 100)
    else panic("stiffness is from 0 to 1")
  Label {
    metal: @metal,
    garden: @garden,
    post: @post,
    crystals: @crystal_count(),
    frost,
    seconds: @time.seconds(),
  }
}

pub fn Label.caption(self) -> Text {
  "{@crystals.with_noun("crystal", "crystals")}, {@frost}% frost, {@seconds} s"
}

pub fn Medallion.caption(self) -> Text { @label().caption() }

pub const bare_enamel = hex(0x131a3a)

// Older ice is deeper in color, and its hue has drifted, so a crystal shows how it grew.
pub fn enamel(cell: Cell) -> Tint {
  :ice(ice) = cell else return bare_enamel
  age = F64(ice.thickness) / F64(shell.max_thickness)
  tint.of_hue(0.72 - 0.24 * age, 0.13, tint.crystal_hue(ice.crystal) + 20.0 * (age - 1.0))
}

pub const outer_radius = 1.2 * radius

// Where there's no paint, the rim is just a line along its middle.
const rim_line_radius = 1.1 * radius

// How wide a medallion is drawn, in the bubble's units.
pub fn diameter(palette: ColorSupport) -> F64 {
  2.0 * if tint.has_paint(palette) { outer_radius } else { rim_line_radius }
}

// Draws it around the bubble's position. `seconds` moves the light on its rim.
pub fn Medallion.draw(self, edit picture: Picture, seconds: F64) {
  @metal.draw_disc(
    edit picture,
    @bubble.position,
    seconds,
    offset => enamel(@bubble.shell.cells[@bubble.site_at(offset)]),
    (edit face) => portrait.ink_ferns(
      edit face,
      @bubble,
      vec2(radius, radius),
      lattice.shell_sites,
    ),
  )
}

// Draws a rim of this metal, in the way that suits the palette. Inside it goes the enamel for each
// offset from the center, and then whatever `draw_frost` adds.
pub fn Metal.draw_disc(
  self,
  edit picture: Picture,
  center: Point,
  seconds: F64,
  enamel_at: fn(Point) -> Tint,
  draw_frost: fn(edit Picture),
) {
  match picture.palette {
    :true_color => {
      @paint_soft_disc(edit picture, center, seconds, enamel_at)
      draw_frost(edit picture)
    }
    // Here metal that's mixed with anything comes out in specks of blue or green. So each pixel is
    // in just one zone, and the rim goes on last, over any frost that has strayed onto it.
    :ansi256 => {
      paint_sharp_face(edit picture, center, enamel_at)
      draw_frost(edit picture)
      @paint_sharp_rim(edit picture, center, seconds)
    }
    :ansi16 | :no_color | :plain => {
      draw_frost(edit picture)
      @ink_line_rim(edit picture, center)
    }
  }
}

// A pixel on either edge of the rim is a mix of the two sides.
fn Metal.paint_soft_disc(
  self,
  edit picture: Picture,
  center: Point,
  seconds: F64,
  enamel_at: fn(Point) -> Tint,
) {
  dot_size = picture.dot_size
  picture.shade(picture.low, picture.high, (point, behind) => {
    offset = point - center
    behind
      .mix(@rim_tint(offset, seconds), coverage(outer_radius - offset.length(), dot_size))
      .mix(enamel_at(offset), coverage(radius - offset.length(), dot_size))
  })
}

type Zone = face | rim | outside

fn zone_at(offset: Point) -> Zone {
  // At some sizes a pixel is right on the inner edge, and rounding mustn't decide its color.
  distance = offset.length()
  if distance <= radius - 1e-9 { :face } else if distance <= outer_radius { :rim } else { :outside }
}

fn paint_sharp_face(edit picture: Picture, center: Point, enamel_at: fn(Point) -> Tint) {
  picture.shade(picture.low, picture.high, (point, behind) => {
    if zone_at(point - center) is :face { enamel_at(point - center) } else { behind }
  })
}

fn Metal.paint_sharp_rim(self, edit picture: Picture, center: Point, seconds: F64) {
  picture.cover(point => {
    if zone_at(point - center) is :rim { @rim_tint(point - center, seconds) } else { none }
  })
}

fn Metal.ink_line_rim(self, edit picture: Picture, center: Point) {
  for degrees in 0..360 {
    picture.dot(center + lattice.heading(F64(degrees)).scale(rim_line_radius), hex(@color))
  }
}

fn Metal.rim_tint(self, offset: Point, seconds: F64) -> Tint {
  shine = (2.0 * offset.y.atan2(offset.x) + seconds).sin()
  hex(@color).scale(0.8 + 0.2 * shine).mix(tint.white, 0.5 * max(shine, 0.0).powi(6))
}
