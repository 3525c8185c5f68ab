// Chooses which veins to draw on a bubble that's too small to show them all.
import ./fern { Form }
import ./lattice { Site }
import ./shell { Shell }

// A straight run of stem or branch, which grew from the cell `root`.
data Frond { form: Form, root: Site, sites: List<Site> }

// Returns the cells whose veins keep the ferns `gap` apart, on a shell of radius 1. Stems come
// before branches and long fronds before short ones, and each stops where it would crowd another.
// It doesn't depend on how the shell has turned, so the ferns don't flicker as it spins.
pub fn thin(shell: Shell, gap: F64) -> List<Site> {
  var kept = List<Frond>()
  for frond in fronds(shell).sorted_by(frond => (frond.form is :branch, -frond.sites.size)) {
    // A branch with no stem would be a speck.
    if frond.form is :branch and not kept.any(stem => stem.sites.has(frond.root)) { continue }

    others = kept.filter(other => not frond.forks_from(other)).flat_map(other => other.sites)
    length = frond.sites.find_where(site => is_crowded(site, others, gap)) else frond.sites.size

    // So would the stub of a frond that was cut short.
    if length < min(frond.sites.size, 2) { continue }
    kept.push(Frond { ..frond, sites: copy frond.sites[..length] })
  }

  kept.flat_map(frond => frond.sites)
}

fn Frond.forks_from(self, other: Frond) -> Bool { other.root == @root or other.sites.has(@root) }

fn is_crowded(site: Site, others: [Site], gap: F64) -> Bool {
  at = lattice.position(site)
  others.any(other => (lattice.position(other) - at).length_squared() < gap * gap)
}

fn fronds(shell: Shell) -> List<Frond> {
  var found = List<Frond>()
  for site in lattice.shell_sites {
    :ice(ice) = shell.cells[site] else continue
    sprig = ice.sprig
    if sprig.form is not :stem | :branch { continue }
    root = sprig.parent_of(site)
    if is_in_line(shell.cells[root], sprig) { continue }

    var sites: List<Site> = [site]
    while lattice.neighbor(sites[sites.size - 1], sprig.heading) is some(next)
        and is_in_line(shell.cells[next], sprig) {
      sites.push(next)
    }

    found.push(Frond { form: sprig.form, root, sites })
  }

  found
}

fn is_in_line(cell: shell.Cell, sprig: fern.Sprig) -> Bool {
  cell is :ice(ice) and ice.sprig.form == sprig.form and ice.sprig.heading == sprig.heading
}
