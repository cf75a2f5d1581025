// Tells the player when a link's attic wasn't found, or their work can't be read or saved.
import notices
import ./address
import ./game
import ./saves

const bad_link = "The link's attic wasn't found, so another has opened instead."
const total_loss = "Your saved work couldn't be read at all, so none of it is here."
const partial_loss = "Some saved work couldn't be read, so marks or lamps may be missing."
const unreadable = "This attic's saved work couldn't be read, so it has opened blank."

// These stay until they're dismissed, or another attic is opened.
var shown = as_page_opens()

fn as_page_opens() -> List<Text> {
  about_link: List<Text> = if address.came_by_bad_link { [bad_link] } else { [] }
  about_work: List<Text> = match saves.loss {
    some(:total) => [total_loss]  // This speaks for the open attic too.
    some(:partial) => [Text(partial_loss)] + as_attic_opens()
    none => as_attic_opens()
  }

  about_link + about_work
}

fn as_attic_opens() -> List<Text> {
  if game.is_unreadable { [unreadable] } else { [] }
}

task tell_as_another_attic_opens {
  loop {
    open = game.level
    await until game.level != open
    @shown = as_attic_opens()
  }
}

// An attic may be spoiled while it's open.
task tell_of_later_damage {
  restart on game.level

  loop {
    await until not game.is_unreadable
    await until game.is_unreadable
    if not @shown.has(unreadable) { @shown.push(unreadable) }
  }
}

pub view Notices() {
  for text in @shown {
    <Notice on.dismiss={@shown.retain(other => other != text)}>{text}</Notice>
  }

  // Stet says the same in the same place if a slot, such as the preferences, can't be saved either.
  if saves.has_failed and notices.all.is_empty() {
    <Notice class="at-foot" on.dismiss={saves.forget_failure()}>
      "Your changes couldn't be saved on this device."
    </Notice>
  }
}

view Notice(children: view(), on.dismiss, ...div) {
  <div class="notice alert warning light" role="alert" ...>
    <p>children()</p>
    <button class="small" on.click={on.dismiss()}>"Dismiss"</button>
  </div>
}
