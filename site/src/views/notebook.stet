// Takes the place of a sealed list. It holds only what follows from the answers so far.
import icons { Icon }
import ../rules/clues { Clue, objection }
import ../rules/distance { distance }
import ../rules/notes { Count, Notes }
import ../rules/orders { Order }
import ../state/game
import ../state/lettering
import ../state/notebook
import ./cast { look_of }
import ./people { Portrait }
import ./words { sign_in_words }

pub view Notebook() {
  live flight = game.flight
  live run = @flight.run_of('A')

  <h2>"Your notebook"</h2>
  <p class="intro">
    "The list is sealed. Names from {@flight.origin} have {@flight.shortest} to {@flight.longest} "
    "letters. Their vowels and consonants take turns, and no consonant is the same as the "
    "consonant before it."
  </p>
  <details class="tips" open={game.round.signs.is_empty()}>
    <summary>"Tips"</summary>
    <ol class="tricks">
      <li><b>"Length. "</b>"A blank sign needs one edit for each letter."</li>
      <li>
        <b>"Letters. "</b>
        "{@run} needs {@run.size} edits, less one for each A. Press a tile to try it."
      </li>
      <li>
        <b>"Order. "</b>
        "Once you have the length, a short sign tells you if its letters come in that order."
      </li>
    </ol>
  </details>
  for traveler, notes in notebook.notes key traveler { <Card traveler={traveler} notes={notes}/> }
}

view Card(traveler: Int, notes: Notes) {
  live look = look_of(game.flight, traveler)
  live clues = game.round.clues(traveler)

  <section class="notes" aria-label={@look.label} style.border-color={@look.coat}>
    <header>
      <Portrait look={@look}/>
      <h3>{@look.label}</h3>
      if game.round.name_of(traveler) is some(name) {
        <b class="met">{name}</b>
      } else if notes.length() is some(length) {
        <span class="length">"{length} letters"</span>
      } else {
        <button type="button" class="link" on.click={lettering.suggest("")}>
          "Find the length"
        </button>
      }
    </header>
    if not game.round.has_met(traveler) {
      <div class="tiles" role="group" aria-label="Letters">
        for letter in game.flight.alphabet() {
          <Tile letter={letter} count={notes.count(letter)}/>
        }
      </div>
      <Places places={notes.places()}/>
      <Orders orders={notes.orders()}/>
      <Spellings total={notes.fitting.size} shown={notes.shortlist()}/>
      if lettering.sign is some(sign)
          and game.flight.passes_spelling_check(sign)
          and not @clues.is_empty() {
        <Verdict guess={sign} clues={@clues}/>
      }
    }
  </section>
}

view Tile(letter: u8, count: Count) {
  live is_settled = count.least == count.most
  live times = count.most.with_noun("time", "times")

  <button
    type="button"
    class="plain tile"
    class.absent={count.most == 0}
    aria-label="{Char(letter)}, {if @is_settled { "exactly" } else { "{count.least} to" }} {@times}"
    disabled={@is_settled}
    on.click={lettering.suggest(game.flight.run_of(letter))}
  >
    <b>"{Char(letter)}"</b>
    <small>
      if @is_settled { "×{count.most}" } else { "{count.least}–{count.most}" }
    </small>
  </button>
}

view Places(places: List<List<u8>>) {
  if not places.is_empty() {
    <ol class="places" aria-label="Places in the name">
      for at, letters in places key at {
        <li class.settled={letters.size == 1}>
          // A screen reader would say the letters as one word, so it gets them one by one.
          <b aria-hidden="true">{letters.utf8_lossy()}</b>
          <span class="sr-only">"Place {at + 1} is {spaced(letters, " or ")}"</span>
        </li>
      }
    </ol>
  }
}

fn spaced(letters: [u8], gap: Str) -> Text { letters.map(letter => "{Char(letter)}").join(gap) }

view Orders(orders: List<Order>) {
  <ul class="orders">
    for order in orders key order.letters {
      <li class.found={order.is_found}>
        "{if order.is_found { "has" } else { "no" }} {spaced(order.letters, "…")}"
      </li>
    }
  </ul>
}

view Spellings(total: Int, shown: List<Text>) {
  <div class="spellings">
    <p class="total">
      "{total.with_commas()} {if total == 1 { "spelling fits" } else { "spellings fit" }}"
    </p>
    for word in shown {
      <button type="button" class="plain spelling" on.click={lettering.suggest(word)}>
        {word}
      </button>
    }
  </div>
}

// Checks the sign that's being lettered against the answers, before it's spent.
view Verdict(guess: Str, clues: List<Clue>) {
  if objection(guess, clues) is some(clue) {
    <p class="verdict">
      <Icon name={icons.x}/>
      "{guess} would have said {distance(clue.sign, guess)} to {sign_in_words(clue.sign)}, not {clue.edits}."
    </p>
  } else {
    <p class="verdict fits"><Icon name={icons.check}/>"{guess} fits every answer so far."</p>
  }
}
