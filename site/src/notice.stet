// Tells the player when their work can't be saved.
import notices
import ./saves

pub view Notices() {
  // Stet says the same in the same place if a slot, such as the preferences, can't be saved either.
  if saves.has_failed and notices.all.is_empty() {
    <Notice class="at-foot" on.dismiss={saves.forget_failure()}>
      "Your changes couldn't be saved on this device."
    </Notice>
  }
}

view Notice(children: view(), on.dismiss, ...div) {
  <div class="notice alert warning" role="alert" ...>
    <p>children()</p>
    <button class="small" on.click={on.dismiss()}>"Dismiss"</button>
  </div>
}
