import random
import ./lattice { center, position, shell_sites }

fn Shell.chill_for(edit self, ticks: Int, seed: Int = 1) {
  var rng = random.new(seed)
  for _ in 0..ticks { @chill(edit rng) }
}

fn Shell.count_of(self, form: fern.Form) -> Size {
  @cells.count(cell => cell is :ice(ice) and ice.sprig.form == form)
}

test "a shell that no snowflake touches never freezes" {
  var shell = Shell.new()
  shell.chill_for(200)
  expect shell.stiffness() == 0.0
}

test "a snowflake grows stems and branches before it glazes" {
  var shell = Shell.new()
  shell.catch_flake(center)
  shell.chill_for(100, seed: each(1..4))
  expect shell.count_of(:heart) == 1
  expect shell.count_of(:stem) > 30 and shell.count_of(:branch) > 30
  expect shell.count_of(:glaze) < shell.count_of(:branch)
}

test "one crystal covers the shell in the end, and nothing outside it" {
  var shell = Shell.new()
  shell.catch_flake(center)
  shell.chill_for(1500)
  expect shell_sites.all(site => shell.cells[site].crystal() == 0)
  expect shell.stiffness() == 1.0
}

test "two crystals share the shell, and each keeps its own side" {
  var shell = Shell.new()
  shell.catch_flake(center - 10)
  shell.catch_flake(center + 10)
  shell.chill_for(600)
  expect shell.cells[center - 13].crystal() == 0 and shell.cells[center + 13].crystal() == 1
}

test "a snowflake on ice starts nothing" {
  var shell = Shell.new()
  shell.catch_flake(center)
  shell.catch_flake(center)
  expect shell.crystal_count == 1
}

test "new ice is within a cell's width of older ice of its crystal" {
  var shell = Shell.new(), rng = random.new(7)
  shell.catch_flake(center - 9)
  shell.catch_flake(center + 4)
  for _ in 0..120 {
    before = shell.cells
    shell.chill(edit rng)
    for site in shell_sites {
      if before[site].crystal() == shell.cells[site].crystal() { continue }
      expect shell_sites.any(
        other => before[other].crystal() == shell.cells[site].crystal()
          and (position(other) - position(site)).length() < 0.07
      )
    }
  }
}
