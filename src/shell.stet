// The bubble's skin, cell by cell. Only this module can freeze or melt a cell.
import random { Rng }
import ./fern { Gap, Sprig }
import ./lattice { Direction, Site, are_neighbors, site_count }

// Ice thickens by one in each tick, and warm film cools by one.
pub const max_thickness = 200
pub const max_warmth = 40

pub type Thickness = Int where 1 <= it <= max_thickness
pub type Warmth = Int where 0 <= it <= max_warmth

// Crystals are numbered from 0, in the order that their snowflakes landed.
pub data Ice { crystal: Size, sprig: Sprig, thickness: Thickness = 1 }

pub type Cell = film(Warmth) | ice(Ice)

// Returns none for a cell that isn't frozen.
pub fn Cell.crystal(self) -> Size? {
  if self is :ice(ice) { ice.crystal } else { none }
}

pub type Cells = List<Cell> where it.size == site_count

pub type Shell { pub readonly cells: Cells, pub readonly crystal_count: Size = 0 }
  // **One crystal.** Every frozen cell belongs to a crystal that a snowflake started.
  claim every site in 0..site_count {
    if @cells[site] is :ice(ice) { ice.crystal < @crystal_count }
  }

pub fn Shell.new() -> Shell {
  claim every site in 0..site_count { result.cells[site] is :film(_) }

  Shell { cells: List.filled(site_count, Cell.film(0)) }
}

// The share of the shell that's frozen, from 0 to 1.
pub fn Shell.stiffness(self) -> F64 {
  F64(@cells.count(cell => cell is :ice(_))) / F64(lattice.shell_sites.size)
}

// A snowflake starts a crystal on cold film. It melts on warm film, and slides off ice.
pub fn Shell.catch_flake(edit self, touched: Site) {
  claim every site in 0..site_count { site == touched or @cells[site] == (old @cells)[site] }
  claim if (old @cells)[touched] == :film(0) {
    @cells[touched].crystal() == some(old @crystal_count)
      and @crystal_count == old @crystal_count + 1
  } else {
    @cells[touched] == (old @cells)[touched] and @crystal_count == old @crystal_count
  }

  if @cells[touched] != :film(0) { return }
  @cells[touched] = :ice(Ice { crystal: @crystal_count, sprig: Sprig { form: :heart } })
  @crystal_count += 1
}

// **No ice from nowhere.** Ice stays in its crystal, and new ice joins a neighbor's.
spec fn follows_from(before: Cells, site: Site, after: Cell) -> Bool {
  if before[site] is :ice(ice) { return after.crystal() == some(ice.crystal) }
  :ice(ice) = after else return true
  parent = lattice.neighbor(site, ice.sprig.heading.turned(3)) else return false
  are_neighbors(site, parent) and before[parent].crystal() == some(ice.crystal)
}

// One tick of cold air.
pub fn Shell.chill(edit self, edit rng: Rng) {
  claim every site in 0..site_count { follows_from(old @cells, site, @cells[site]) }
  claim @crystal_count == old @crystal_count

  var next = List<Cell>()
  for site in 0..site_count {
    invariant next.size == site
    invariant every done in 0..site { follows_from(@cells, done, next[done]) }

    next.push(chilled(@cells, site, edit rng))
  }

  @cells = next
}

fn chilled(cells: Cells, site: Site, edit rng: Rng) -> Cell {
  claim follows_from(cells, site, result)

  match cells[site] {
    :ice(ice) => :ice(Ice { ..ice, thickness: min(ice.thickness + 1, max_thickness) })
    :film(0) => if new_ice(cells, site, edit rng) is some(ice) { :ice(ice) } else { :film(0) }
    :film(warmth) => :film(warmth - 1)
  }
}

// Gives each frozen neighbor its chance to grow into a cold cell.
fn new_ice(cells: Cells, site: Site, edit rng: Rng) -> Ice? {
  claim if result is some(ice) {
    lattice.neighbor(site, ice.sprig.heading.turned(3)) is some(parent)
      and cells[parent].crystal() == some(ice.crystal)
  }

  if not lattice.is_on_shell(site) { return none }
  gap = Gap {
    frozen_neighbors: Direction.all.count(
      direction => ice_beside(cells, site, direction) is not none
    ),
    is_on_rim: lattice.is_on_rim(site),
  }

  for heading in Direction.all {
    parent = ice_beside(cells, site, heading.turned(3)) else continue
    offer = fern.offer(parent.sprig, parent.thickness, heading, gap) else continue
    if rng.chance(offer.chance) { return Ice { crystal: parent.crystal, sprig: offer.sprig } }
  }

  none
}

fn ice_beside(cells: Cells, site: Site, direction: Direction) -> Ice? {
  if cells[try lattice.neighbor(site, direction)] is :ice(ice) { ice } else { none }
}
