import random
import ./lattice { center, heading, position, shell_sites }

fn Shell.chill_for(edit self, ticks: Int, seed: Int = 1) {
  var rng = random.new(seed)
  for _ in 0..ticks { @chill(edit rng) }
}

fn Shell.count_of(self, form: fern.Form) -> Size {
  @cells.count(cell => cell is :ice(ice) and ice.sprig.form == form)
}

test "a shell that no snowflake touches never freezes" {
  var shell = Shell.new()
  shell.chill_for(200)
  expect shell.stiffness() == 0.0
}

test "a snowflake grows stems and branches before it glazes" {
  var shell = Shell.new()
  shell.catch_flake(center)
  shell.chill_for(100, seed: each(1..4))
  expect shell.count_of(:heart) == 1
  expect shell.count_of(:stem) > 30 and shell.count_of(:branch) > 30
  expect shell.count_of(:glaze) < shell.count_of(:branch)
}

test "one crystal covers the shell in the end, and nothing outside it" {
  var shell = Shell.new()
  shell.catch_flake(center)
  shell.chill_for(1500)
  expect shell_sites.all(site => shell.cells[site].crystal() == 0)
  expect shell.stiffness() == 1.0
}

test "two crystals share the shell, and each keeps its own side" {
  var shell = Shell.new()
  shell.catch_flake(center - 10)
  shell.catch_flake(center + 10)
  shell.chill_for(600)
  expect shell.cells[center - 13].crystal() == 0 and shell.cells[center + 13].crystal() == 1
}

test "a snowflake on ice starts nothing" {
  var shell = Shell.new()
  shell.catch_flake(center)
  shell.catch_flake(center)
  expect shell.crystal_count == 1
}

test "new ice is within a cell's width of older ice of its crystal" {
  var shell = Shell.new(), rng = random.new(7)
  shell.catch_flake(center - 9)
  shell.catch_flake(center + 4)
  for _ in 0..120 {
    before = shell.cells
    shell.chill(edit rng)
    for site in shell_sites {
      if before[site].crystal() == shell.cells[site].crystal() { continue }
      expect shell_sites.any(
        other => before[other].crystal() == shell.cells[site].crystal()
          and (position(other) - position(site)).length() < 0.07
      )
    }
  }
}

fn frozen_solid() -> Shell {
  ice = Cell.ice(Ice { crystal: 0, sprig: Sprig { form: :glaze }, thickness: max_thickness })
  Shell {
    cells: List.filled_by(site_count, site => if lattice.is_on_shell(site) {
      ice
    } else {
      :film(0)
    }),
    crystal_count: 1,
  }
}

test "breath thins the near side, and leaves the far side as it was" {
  var shell = frozen_solid(), rng = random.new(1)
  from = heading(each(0.0, 75.0, 210.0))
  shell.blow(each(Strength.all), from, edit rng)
  for site in shell_sites {
    is_whole = shell.cells[site] is :ice(ice) and ice.thickness == max_thickness
    if position(site).dot(from) > 0.2 { expect not is_whole }
    if position(site).dot(from) <= 0.0 { expect is_whole }
  }
}

test "thick ice outlasts three sighs, but not two puffs" {
  var sighed = frozen_solid(), puffed = frozen_solid(), rng = random.new(1)
  for _ in 0..3 { sighed.blow(:sigh, heading(0.0), edit rng) }
  for _ in 0..2 { puffed.blow(:puff, heading(0.0), edit rng) }
  expect sighed.stiffness() == 1.0
  expect puffed.cells[center + 17] is :film(_)
}

test "a snowflake melts on warm film, and takes once it has cooled" {
  var shell = Shell.new(), rng = random.new(1)
  shell.blow(:puff, heading(0.0), edit rng)
  shell.catch_flake(center + 17)
  expect shell.crystal_count == 0
  shell.chill_for(max_warmth)
  shell.catch_flake(center + 17)
  expect shell.crystal_count == 1
}

test "ferns grow back over a melted patch" {
  var shell = frozen_solid(), rng = random.new(1)
  for _ in 0..4 { shell.blow(:puff, heading(0.0), edit rng) }
  shell.chill_for(300)
  expect shell.count_of(:stem) > 10 and shell.crystal_count == 1
}

test "a frozen shell takes one gust, but not three" {
  var shell = frozen_solid(), rng = random.new(each(1..6))
  shell.blow(:gust, heading(0.0), edit rng)
  expect 20 < shell.crack_count() < shattering_cracks
  shell.blow(:gust, heading(120.0), edit rng)
  shell.blow(:gust, heading(240.0), edit rng)
  expect shell.crack_count() >= shattering_cracks
}

test "a gust on the wet side cracks nothing" {
  var shell = Shell.new(), rng = random.new(1)
  shell.catch_flake(center - 17)
  shell.chill_for(40)
  shell.blow(:gust, heading(0.0), edit rng)
  expect shell.stiffness() > 0.0 and shell.crack_count() == 0
}

test "ice thickens for ten seconds" {
  var shell = Shell.new()
  shell.catch_flake(center)
  shell.chill_for(198)
  expect shell.cells[center] is :ice(ice) and ice.thickness < max_thickness
  shell.chill_for(1)
  expect shell.cells[center] is :ice(ice) and ice.thickness == max_thickness
}

test "film that has melted stays too warm to freeze for up to two seconds" {
  var shell = Shell.new(), rng = random.new(1)
  shell.catch_flake(center + 17)
  shell.blow(:gust, heading(0.0), edit rng)
  shell.chill_for(39)
  shell.catch_flake(center + 17)
  expect shell.stiffness() == 0.0
  shell.chill_for(1)
  expect shell.cells.all(cell => cell == :film(0))
}

// Frozen only in a band of this half width that runs from left to right.
fn banded(half_width: F64) -> Shell {
  var shell = frozen_solid()
  for site in shell_sites {
    if position(site).y.abs() > half_width { shell.cells[site] = :film(0) }
  }

  shell
}

// How far from the right edge the cracks of a gust from the right reach, in twenty tries.
fn reach_of_cracks(shell: Shell) -> F64 {
  var reach: F64 = 0.0
  for seed in 1..=20 {
    var struck = copy shell, rng = random.new(seed)
    struck.blow(:gust, heading(0.0), edit rng)
    expect shell_sites.any(site => struck.cells[site].is_cracked() and position(site).x > 0.8)
    for site in shell_sites {
      if struck.cells[site].is_cracked() { reach = max(reach, 1.0 - position(site).x) }
    }
  }

  reach
}

test "cracks begin on the gust's side, run further in a stiffer shell, and stop at film" {
  var parted = frozen_solid()
  for site in shell_sites {
    if 0.3 < position(site).x < 0.4 { parted.cells[site] = :film(0) }
  }

  expect reach_of_cracks(frozen_solid()) > reach_of_cracks(banded(0.25)) + 0.3
  expect reach_of_cracks(parted) <= 0.6
}
