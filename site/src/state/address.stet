// The link in the page's address. A good one is taken out as the page opens. A bad one stays until
// the player moves on, so its notice outlasts a reload.
import router
import ../rules/link { page_of, read_link }
import ../rules/shift { ShiftNumber }

pub live has_bad_link = read_link(router.url) == :bad

internal fn take_link() -> ShiftNumber? {
  :to(number) = read_link(router.url) else return none
  forget_link()
  number
}

internal fn forget_bad_link() {
  if @has_bad_link { forget_link() }
}

// Takes the link out of the address and the history, so that a reload doesn't come to it again.
fn forget_link() {
  router.replace(Href.on_this_site(page_of(router.url)) else "/")
}
