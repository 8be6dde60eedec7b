import ../roll { Roll }

// A finished roll, with its filling showing. It's as large as the text round it.
pub view Rolled(roll: Roll) {
  <span class="rolled">{roll.front()}<b>{roll.filling}</b>{roll.back()}</span>
}
