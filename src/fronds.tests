import ./pilot

test "thinned ferns keep stems and branches, and each branch is joined to its stem" {
  shell = pilot.land(each(1, 2, 3), :near).bubble.shell
  kept = thin(shell, 1.0 / 6.0)
  var stems = 0, branches = 0
  for site in kept {
    :ice(ice) = shell.cells[site] else panic("only ice has veins")
    match ice.sprig.form {
      :stem => stems += 1
      :branch => {
        branches += 1
        expect kept.has(ice.sprig.parent_of(site))
      }
      :heart | :glaze => panic("it has no vein")
    }
  }

  expect stems >= 60 and branches >= 25 and Set.of(kept).size == kept.size
}
