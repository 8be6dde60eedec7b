// The message for a save that couldn't all be read.
import ../saving

pub view DamageNotice() {
  <div class="damage alert warning light">
    <p role="alert">"Some saved progress couldn’t be read."</p>
    <button on.click={saving.dismiss_damage()}>"Dismiss"</button>
  </div>
}
