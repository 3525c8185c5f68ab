// The bubble's skin, cell by cell. Only this module can freeze or melt a cell.
import random { Rng }
import ./fern { Gap, Sprig }
import ./lattice { Direction, Point, Site, are_neighbors, site_count }

// Ice thickens by one in each tick, and warm film cools by one.
pub const max_thickness = 200
pub const max_warmth = 40

pub type Thickness = Int where 1 <= it <= max_thickness
pub type Warmth = Int where 0 <= it <= max_warmth

// Crystals are numbered from 0, in the order that their snowflakes landed.
pub data Ice { crystal: Size, sprig: Sprig, thickness: Thickness = 1, is_cracked: Bool = false }

pub type Cell = film(Warmth) | ice(Ice)

// Returns none for a cell that isn't frozen.
pub fn Cell.crystal(self) -> Size? {
  if self is :ice(ice) { ice.crystal } else { none }
}

pub fn Cell.is_cracked(self) -> Bool { self is :ice(ice) and ice.is_cracked }

pub type Cells = List<Cell> where it.size == site_count

pub type Shell { pub readonly cells: Cells, pub readonly crystal_count: Size = 0 }
  // **One crystal.** Every frozen cell belongs to a crystal that a snowflake started.
  claim every site in 0..site_count {
    if @cells[site] is :ice(ice) { ice.crystal < @crystal_count }
  }

pub fn Shell.new() -> Shell {
  claim every site in 0..site_count { result.cells[site] is :film(_) }

  Shell { cells: List.filled(site_count, Cell.film(0)) }
}

// The share of the shell that's frozen, from 0 to 1.
pub fn Shell.stiffness(self) -> F64 {
  F64(@cells.count(cell => cell is :ice(_))) / F64(lattice.shell_sites.size)
}

// A shell with this many cracked cells falls apart. It's just more than one gust can crack.
pub const shattering_cracks = 75

pub fn Shell.crack_count(self) -> Size { @cells.count(cell => cell.is_cracked()) }

// A snowflake starts a crystal on cold film. It melts on warm film, and slides off ice.
pub fn Shell.catch_flake(edit self, touched: Site) {
  claim every site in 0..site_count { site == touched or @cells[site] == (old @cells)[site] }
  claim if (old @cells)[touched] == :film(0) {
    @cells[touched].crystal() == some(old @crystal_count)
      and @crystal_count == old @crystal_count + 1
  } else {
    @cells[touched] == (old @cells)[touched] and @crystal_count == old @crystal_count
  }

  if @cells[touched] != :film(0) { return }
  @cells[touched] = :ice(Ice { crystal: @crystal_count, sprig: Sprig { form: :heart } })
  @crystal_count += 1
}

// **No ice from nowhere.** Ice stays in its crystal, and new ice joins a neighbor's.
pub spec fn follows_from(before: Cells, site: Site, after: Cell) -> Bool {
  if before[site] is :ice(ice) { return after.crystal() == some(ice.crystal) }
  :ice(ice) = after else return true
  parent = lattice.neighbor(site, ice.sprig.heading.turned(3)) else return false
  are_neighbors(site, parent) and before[parent].crystal() == some(ice.crystal)
}

// One tick of cold air.
pub fn Shell.chill(edit self, edit rng: Rng) {
  claim every site in 0..site_count { follows_from(old @cells, site, @cells[site]) }
  claim every site in 0..site_count { @cells[site].is_cracked() == (old @cells)[site].is_cracked() }
  claim every site in 0..site_count { coldness(@cells[site]) >= coldness((old @cells)[site]) }
  claim @crystal_count == old @crystal_count

  var next = List<Cell>()
  for site in 0..site_count { next.push(chilled(@cells, site, edit rng)) }

  @cells = next
}

fn chilled(cells: Cells, site: Site, edit rng: Rng) -> Cell {
  claim follows_from(cells, site, result)
  claim result.is_cracked() == cells[site].is_cracked()
  claim coldness(result) >= coldness(cells[site])

  match cells[site] {
    :ice(ice) => :ice(Ice { ..ice, thickness: min(ice.thickness + 1, max_thickness) })
    :film(0) => if new_ice(cells, site, edit rng) is some(ice) { :ice(ice) } else { :film(0) }
    :film(warmth) => :film(warmth - 1)
  }
}

// Gives each frozen neighbor its chance to grow into a cold cell.
fn new_ice(cells: Cells, site: Site, edit rng: Rng) -> Ice? {
  claim if result is some(ice) {
    lattice.neighbor(site, ice.sprig.heading.turned(3)) is some(parent)
      and cells[parent].crystal() == some(ice.crystal)
      and not ice.is_cracked
  }

  if not lattice.is_on_shell(site) { return none }
  gap = Gap {
    frozen_neighbors: Direction.all.count(
      direction => ice_beside(cells, site, direction) is not none
    ),
    is_on_rim: lattice.is_on_rim(site),
  }

  for heading in Direction.all {
    parent = ice_beside(cells, site, heading.turned(3)) else continue
    offer = fern.offer(parent.sprig, parent.thickness, heading, gap) else continue
    if rng.chance(offer.chance) { return Ice { crystal: parent.crystal, sprig: offer.sprig } }
  }

  none
}

fn ice_beside(cells: Cells, site: Site, direction: Direction) -> Ice? {
  if cells[try lattice.neighbor(site, direction)] is :ice(ice) { ice } else { none }
}

// `heat` is how much thickness a puff takes from the cell that's nearest to it.
pub table Strength | heat: F64 {
  sigh             | 55.0
  puff             | 170.0
  gust             | 260.0
}

// How squarely a cell faces someone in the direction `from`, which is a unit vector. It's 1 for the
// nearest cell, and negative on the far side.
fn facing(site: Site, from: Point) -> F64 { lattice.position(site).dot(from) }

// Ice is colder the thicker it is, and film is colder the less warmth it has.
pub spec fn coldness(cell: Cell) -> Int {
  match cell {
    :ice(ice) => ice.thickness
    :film(warmth) => -warmth
  }
}

// Breathes on the shell from the direction `from`.
pub fn Shell.blow(edit self, strength: Strength, from: Point, edit rng: Rng) {
  // **The near side.** No other cell gets any warmer.
  claim every site in 0..site_count {
    lattice.position(site).dot(from) > 0.0 or coldness(@cells[site]) == coldness((old @cells)[site])
  }

  // Breath freezes nothing, and moves no cell to another crystal.
  claim every site in 0..site_count {
    @cells[site] is :film(_) or @cells[site].crystal() == (old @cells)[site].crystal()
  }

  // Breath chills nothing, and a crack stays until its ice melts.
  claim every site in 0..site_count {
    coldness(@cells[site]) <= coldness((old @cells)[site])
      and if (old @cells)[site].is_cracked() {
        @cells[site].is_cracked() or @cells[site] is :film(_)
      }
  }

  // **Only a gust cracks.**
  claim every site in 0..site_count {
    if @cells[site].is_cracked() { strength is :gust or (old @cells)[site].is_cracked() }
  }

  @thaw(strength, from)
  if strength is :gust { @crack(crack_lines(self, from, edit rng)) }
}

fn Shell.thaw(edit self, strength: Strength, from: Point) {
  claim every site in 0..site_count {
    @cells[site] == warmed((old @cells)[site], heat_at(site, strength, from))
  }

  @cells = List.filled_by(site_count, site => warmed(@cells[site], heat_at(site, strength, from)))
}

fn heat_at(site: Site, strength: Strength, from: Point) -> Size {
  share = facing(site, from)
  if not (share > 0.0) { return 0 }
  (strength.heat * share * share).to_int_clamped(0, max_thickness + max_warmth * heat_per_warmth)
}

// The heat that's left once the ice is gone keeps the film from freezing for a while.
const heat_per_warmth = 5

fn warmed(cell: Cell, heat: Size) -> Cell {
  match cell {
    :ice(ice) if heat < ice.thickness => :ice(Ice { ..ice, thickness: ice.thickness - heat })
    :ice(ice) => :film(min((heat - ice.thickness) / heat_per_warmth, max_warmth))
    :film(warmth) => :film(min(warmth + heat / heat_per_warmth, max_warmth))
  }
}

fn Shell.crack(edit self, sites: [Site]) {
  claim every site in 0..site_count {
    coldness(@cells[site]) == coldness((old @cells)[site])
      and @cells[site].crystal() == (old @cells)[site].crystal()
      and if (old @cells)[site].is_cracked() { @cells[site].is_cracked() }
  }

  for site in sites {
    if @cells[site] is :ice(ice) { @cells[site] = :ice(Ice { ..ice, is_cracked: true }) }
  }
}

// Three cracks fan out from the ice that's nearest to the gust, and run until they reach film. The
// stiffer the shell, the further they go.
fn crack_lines(shell: Shell, from: Point, edit rng: Rng) -> List<Site> {
  exposed =
    lattice.shell_sites.filter(site => shell.cells[site] is :ice(_) and facing(site, from) > 0.0)
  struck = exposed.max_by(site => facing(site, from)) else return []
  length = (8.0 + 16.0 * shell.stiffness()).to_int() else panic("stiffness is from 0 to 1")
  away = Direction.all.min_by(direction => facing(beside_center(direction), from))
    else panic("there are six directions")

  var sites: List<Site> = [struck]
  for heading in [away.turned(-1), away, away.turned(1)] {
    var tip = struck
    for _ in 0..length {
      swerve: i8 = if rng.chance(0.6) { 0 } else if rng.chance(0.5) { 1 } else { -1 }
      tip = lattice.neighbor(tip, heading.turned(swerve)) else break
      if shell.cells[tip] is :film(_) { break }
      sites.push(tip)
    }
  }

  sites
}

fn beside_center(direction: Direction) -> Site {
  lattice.neighbor(lattice.center, direction) else panic("the center has six neighbors")
}
