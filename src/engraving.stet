// A medallion as an SVG picture. The file is all that the game remembers of it, so reading.stet has
// to understand whatever this writes, or has ever written.
import markup
import ./lattice { Point, Site }
import ./medallion { Medallion }
import ./shell { Ice }
import ./tint { Tint }

// The enamel's radius, in a picture that's 1000 across.
pub const face_radius: F64 = 400.0

pub fn svg(won: Medallion) -> Text {
  metal = tint.hex(won.metal.color)
  (light, dark) = (css(metal.mix(tint.white, 0.65)), css(metal.scale(0.5)))
  picture: Html = """
    <svg xmlns="http://www.w3.org/2000/svg" viewBox="-500 -500 1000 1000">
    <title>A frozen bubble: {won.caption()}</title>
    <linearGradient id="metal" x2="1" y2="1">
    <stop stop-color="{light}"/><stop offset="0.45" stop-color="{css(metal)}"/><stop offset="1" stop-color="{dark}"/>
    </linearGradient>
    <radialGradient id="dome" cx="0.36" cy="0.3" r="0.75">
    <stop stop-color="#fff" stop-opacity="0.3"/><stop offset="0.5" stop-color="#fff" stop-opacity="0"/>
    <stop offset="0.7" stop-opacity="0"/><stop offset="1" stop-opacity="0.35"/>
    </radialGradient>
    <circle r="490" fill="url(#metal)" stroke="{dark}" stroke-width="5"/>
    <circle r="476" fill="none" stroke="{light}" stroke-width="7" stroke-linecap="round" stroke-dasharray="0.01 14.944"/>
    <circle r="408" fill="{css(medallion.bare_enamel)}"/>
    <g id="ice" stroke-width="1.2">
    {tiles(won)}</g>
    <g id="ferns" fill="none" stroke-linecap="round">
    {ferns(won)}</g>
    <circle r="408" fill="url(#dome)" stroke="{dark}" stroke-width="14"/>
    <g font-family="Georgia, DejaVu Serif, serif" font-size="34" font-weight="bold" text-anchor="middle" fill="{css(metal.scale(0.25))}">
    {lettering("GARDEN {won.garden} · {won.post.name.upper_ascii()} POST", -432.0)}
    {lettering(won.caption().upper_ascii(), 456.0)}</g>
    </svg>

    """
  "{picture.text()}"
}

fn css(color: Tint) -> Text { "{tint.to_color(color)}" }

// The shell lies as it did when it landed. In an SVG, y goes down.
fn coordinates(won: Medallion, on_shell: Point) -> Text {
  point = won.bubble.from_shell(on_shell).scale(face_radius)
  "{point.x.to_fixed(1)},{(-point.y).to_fixed(1)}"
}

// A hexagon of enamel for each frozen cell.
fn tiles(won: Medallion) -> List<Html> {
  var shapes = List<Html>()
  for site in lattice.shell_sites {
    cell = won.bubble.shell.cells[site]
    if cell is :film(_) { continue }
    corners = lattice.corners(site).map(corner => coordinates(won, corner)).join(" ")
    color = css(medallion.enamel(cell))
    shapes.push("<polygon points=\"{corners}\" fill=\"{color}\" stroke=\"{color}\"/>\n")
  }

  shapes
}

fn ferns(won: Medallion) -> List<Html> {
  var shapes = List<Html>()
  for site in lattice.shell_sites {
    :ice(ice) = won.bubble.shell.cells[site] else continue
    match ice.sprig.form {
      :heart => shapes.push(stroke(star(won, site), tint.white, 6.0))
      :stem => shapes.push(stroke(vein(won, site, ice), tint.white, 5.0))
      :branch => shapes.push(stroke(vein(won, site, ice), pale(ice), 2.6))
      :glaze => {}
    }

    if ice.is_cracked { shapes.push(stroke(star(won, site), tint.amber, 3.0)) }
  }

  shapes
}

fn pale(ice: Ice) -> Tint { tint.of_hue(0.93, 0.05, tint.crystal_hue(ice.crystal)) }

fn stroke(path: Str, color: Tint, width: F64) -> Html {
  "<path d=\"{path}\" stroke=\"{css(color)}\" stroke-width=\"{width}\"/>\n"
}

// The line from a cell's parent, with a barb on either side.
fn vein(won: Medallion, site: Site, ice: Ice) -> Text {
  from = lattice.position(ice.sprig.parent_of(site))
  to = lattice.position(site)
  fork = from.mix(to, 0.5)
  var path = "M{coordinates(won, from)}L{coordinates(won, to)}"
  for degrees in [-50.0, 50.0] {
    tip = fork + (to - from).rotate(lattice.heading(degrees)).scale(0.55)
    path.add("M{coordinates(won, fork)}L{coordinates(won, tip)}")
  }

  path
}

fn star(won: Medallion, site: Site) -> Text {
  center = coordinates(won, lattice.position(site))
  lattice.corners(site).map(corner => "M{center}L{coordinates(won, corner)}").join("")
}

// Sets text around the rim, a letter at a time, since not every viewer has textPath. `baseline` is
// negative for the top of the rim.
fn lettering(text: Str, baseline: F64) -> List<Html> {
  letters = text.char_list()
  var shapes = List<Html>()
  for index, letter in letters {
    degrees = (F64(letters.size - 1) / 2.0 - F64(index)) * 4.0 * baseline.abs() / baseline
    shapes.push("<text y=\"{baseline}\" transform=\"rotate({degrees})\">{letter}</text>")
  }

  shapes
}
