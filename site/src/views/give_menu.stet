// A menu that gives some houses to a district, by rewriting the lines.
import icons { Icon }
import widgets/menus
import widgets/toasts
import ../edits
import ../rules/giving { Gift, give }
import ../rules/register { Street }
import ../rules/span { Span }
import ../workspace
import ./parts { DistrictName }

pub view GiveMenu(street: Street, houses: Span, districts: [Text]) {
  if districts.is_empty() { return }

  <menus.Menu class="small give" aria-label="Give {houses.label()} {street.name} to">
    view label() { "Give to" <Icon name={icons.chevron_down}/> }
    for district in districts {
      <menus.MenuItem on.click={hand_over(Gift { street, houses, district })}>
        <DistrictName district={district}/>
      </menus.MenuItem>
    }
  </menus.Menu>
}

fn hand_over(gift: Gift) {
  text = give(workspace.ranges_text, workspace.register, gift) catch refusal {
    toasts.show(refusal.message, kind: :warning)
    return
  }

  if not edits.replace_text(:ranges(workspace.scheme), text) { return }
  toasts.show("Gave {gift.street.name}, {gift.houses.label()} to {gift.district}.", kind: :success)
}
