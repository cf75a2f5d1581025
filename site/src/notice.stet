// Tells the player when a link's attic wasn't found, or their work can't be read or saved.
import notices
import ./address
import ./game
import ./saves

const unreadable = "This attic's saved work couldn't be read, so it has opened blank."

// These stay until they're dismissed, or another attic is opened.
var shown = List<Text>()
var has_opened = false

task tell_on_opening {
  restart on game.level

  @shown.clear()
  if address.came_by_bad_link and not @has_opened {
    tell("The link's attic wasn't found, so another has opened instead.")
  }

  loss = if @has_opened { none } else { saves.loss }
  @has_opened = true
  if loss == :total {
    tell("Your saved work couldn't be read at all, so none of it is here.")
  }

  if loss == :partial {
    tell("Some saved work couldn't be read, so marks or lamps may be missing.")
  }

  if loss != :total and game.is_unreadable { tell(unreadable) }

  // The attic may yet be spoiled while it's open.
  loop {
    await until not game.is_unreadable
    await until game.is_unreadable
    tell(unreadable)
  }
}

fn tell(text: Str) {
  if not @shown.has(text) { @shown.push(text) }
}

pub view Notices() {
  for text in @shown {
    <Notice on.dismiss={@shown.retain(other => other != text)}>{text}</Notice>
  }

  // Stet says the same in the same place if a slot, such as the preferences, can't be saved either.
  if saves.has_failed and notices.all.is_empty() {
    <Notice class="at-foot" on.dismiss={saves.forget_failure()}>
      "Your changes couldn't be saved on this device."
    </Notice>
  }
}

view Notice(children: view(), on.dismiss, ...div) {
  <div class="notice alert warning light" role="alert" ...>
    <p>children()</p>
    <button class="small" on.click={on.dismiss()}>"Dismiss"</button>
  </div>
}
