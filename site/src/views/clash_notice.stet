// Says that a clash stands, while the card is about something else.
import icons { Icon }
import ../rules/wording
import ../state/cursor
import ../state/inquiry

pub view ClashNotice() {
  if inquiry.unexplained_clash is some(latest) {
    count = inquiry.clashes.size
    opening = if count == 1 { "A clash stands" } else { "{count} clashes stand. The latest is" }
    <div class="clash-notice">
      <Icon name={icons.triangle_alert}/>
      <p role="status">"{opening} in {wording.place(latest.cell)}."</p>
      <button class="small" on.click={cursor.place_and_focus(latest.cell)}>
        "Go to the clash"
      </button>
    </div>
  }
}
