// The button that copies a link to a shift.
import browser
import icons { Icon }
import router
import ../rules/link { link_to }
import ../rules/shift { ShiftNumber }

type Copying = copied | refused(link: Text)

pub view Share(number: ShiftNumber) {
  var copying: Copying? = none

  action copy_link() {
    restart if running

    // A screen reader hears only a change, so the last message goes first.
    @copying = none
    link = link_to(window.origin + router.url, number)
    @copying = if await Clipboard.write(link) { :copied } else { :refused(link) }
    Window.scroll_into_view("share")
  }

  <div id="share" class="share">
    <button type="button" on.click={copy_link()}>
      <Icon name={icons.link}/>"Copy a link to this shift"
    </button>
    <div role="status">
      match @copying {
        some(:copied) => <p>"Link copied."</p>
        some(:refused(link)) => {
          <p>"This browser couldn't copy the link. You can copy it by hand:"</p>
          // The focus selects it, for a player who has only a keyboard.
          <p id="address" class="address" tabindex="0" on.focus={select_address()}>{link}</p>
        }
        none => {}
      }
    </div>
  </div>
}

fn select_address() {
  address = document.get_element_by_id("address") else return
  document.get_selection()?.select_all_children(address)
}
