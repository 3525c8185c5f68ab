// The cabinet's screen: one medallion in the garden's place, and what's known of it in the panel.
import vectors { vec2 }
import ./app { App }
import ./bubble { tick_seconds }
import ./medallion { Label, Metal }
import ./medallion_file
import ./panel { Panel }
import ./tint
import ./words

pub fn draw_medallion(edit area: Panel, app: App) {
  position = app.cabinet_position() else return
  (diameter, seconds) = (medallion.diameter(area.palette), F64(app.ticks) * tick_seconds)
  if app.shelf.files.get(position) is some(file) {
    var picture = area.square_picture(vec2(0.0, 0.0), diameter, 0)
    file.exhibit.draw(edit picture, seconds)
    area.show(picture)
  } else {
    won = app.unsaved[position - app.shelf.files.size]
    var picture = area.square_picture(won.bubble.position, diameter, 0)
    won.draw(edit picture, seconds)
    area.show(picture)
  }
}

pub fn fill_panel(edit side: Panel, app: App) {
  labels = app.labels()
  if app.cabinet_position() is some(position) {
    side.headline("Medallion {position + 1} of {labels.size}")
    describe(edit side, labels[position])
    match app.shelf.files.get(position) {
      some(file) => side.say(medallion_file.name_of(file.number), tint.mist)
      none => side.say("Not saved yet", tint.coral)
    }

    side.skip()
    count_metals(edit side, labels)
    side.skip()
  } else {
    side.headline("No medallions yet")
  }

  unreadable = app.shelf.unreadable.size
  if unreadable > 0 { side.say("{unreadable} couldn't be read", tint.coral) }
  if app.shelf.problem is some(reason) {
    side.say(words.listing_failed, tint.coral, true)
    side.say("{reason}", tint.coral)
  }
}

fn describe(edit side: Panel, label: Label) {
  side.say("A {label.metal.name} medallion", label.metal.word_tint(side.palette), true)
  side.say("Garden {label.garden}, {label.post.name} post")
  side.say(label.caption())
}

fn count_metals(edit side: Panel, labels: [Label]) {
  for metal in reverse Metal.all {
    count = labels.count(label => label.metal == metal)
    side.say("{count} {metal.name}", metal.word_tint(side.palette))
  }
}
