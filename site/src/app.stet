import icons { Icon }
import widgets/tabs
import ./state/address
import ./state/game
import ./state/lettering
import ./state/save
import ./views/board { Board }
import ./views/gate { Gate }
import ./views/help { Help }
import ./views/question { Question }
import ./views/report { Report }

view Page() {
  var is_help_open = false

  <div class="page dark" on.keydown={type_on_sign(event)}>
    <header class="masthead">
      <span class="pictogram"><Icon name={icons.plane_landing}/></span>
      <h1>"The Name at Arrivals"</h1>
      <button on.click={@is_help_open = true}>"How to play"</button>
      <button on.click={game.show_report(true)}>
        "Shift {save.shift.number} · ★ {save.shift.total_stars()}"
      </button>
    </header>
    <main>
      if save.is_unreadable {
        <p class="alert warning" role="alert">
          "Your saved shift couldn't be read, so this is a fresh one."
        </p>
      }
      if address.has_bad_link {
        <p class="alert warning" role="alert">"That link has no shift number from 1 to 999,999."</p>
      }
      <Board/>
      <tabs.Panel id="flights"><Gate key={game.flight}/></tabs.Panel>
    </main>
    if @is_help_open { <Help on.close={@is_help_open = false}/> }
    if game.is_report_open { <Report/> } else { <Question/> }
  </div>
}

// A letter or Backspace works on the sign from anywhere, so nobody has to click in the field first.
fn type_on_sign(event: KeyEvent) {
  if event.in_text_field or event.ctrl or event.meta or event.alt { return }
  if game.round.is_over() { return }
  if event.key == "Backspace" and lettering.draft is not none {
    lettering.rub_out()
  } else if event.key.size == 1 and event.key[0] is 'a'..='z' | 'A'..='Z' {
    lettering.add_letter(event.key)
  } else {
    return
  }

  event.prevent_default()
  Window.focus("sign")
}
