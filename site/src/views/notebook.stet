// Takes the place of a sealed list. It holds only what follows from the answers so far.
import icons { Icon }
import ../game
import ../rules/clues { Clue, objection }
import ../rules/distance { distance }
import ../rules/facts { Fact }
import ./cast { look_of }
import ./people { Portrait }
import ./words { sign_in_words }

pub view Notebook() {
  live flight = game.flight
  live run = @flight.run_of('A')

  <h2>"Your notebook"</h2>
  <p class="intro">
    "The list is sealed. Names from {@flight.origin} have {@flight.shortest} to {@flight.longest} "
    "letters. Their vowels and consonants take turns, and no consonant is the same as the "
    "consonant before it."
  </p>
  <ol class="tricks">
    <li><b>"Length. "</b>"A blank sign needs one edit for each letter."</li>
    <li>
      <b>"Letters. "</b>
      "{@run} needs {@run.size} edits, less one for each A. Press a tile to try it."
    </li>
    <li>
      <b>"Order. "</b>
      "Once you have the length, a short sign tells you if its letters come in that order."
    </li>
  </ol>
  for traveler in game.round.travelers() { <Notes traveler={traveler}/> }
}

view Notes(traveler: Int) {
  live look = look_of(game.flight, traveler)
  live clues = game.round.clues(traveler)
  live facts = game.round.facts(traveler, game.flight)

  <section class="notes" aria-label={@look.label}>
    <header>
      <Portrait look={@look}/>
      <h3>{@look.label}</h3>
      if game.round.name_of(traveler) is some(name) {
        <b class="met">{name}</b>
      } else if length_in(@facts) is some(length) {
        <span class="length">"{length} letters"</span>
      } else {
        <button type="button" class="link" on.click={game.suggest("")}>"Find the length"</button>
      }
    </header>
    if not game.round.has_met(traveler) {
      <div class="tiles">
        for letter in game.flight.alphabet() {
          <Tile letter={letter} count={count_in(@facts, letter)}/>
        }
      </div>
      <Orders facts={@facts}/>
      if game.lettered is some(sign)
          and game.flight.sounds_like_a_name(sign)
          and not @clues.is_empty() {
        <Verdict guess={sign} clues={@clues}/>
      }
    }
  </section>
}

fn length_in(facts: [Fact]) -> Int? {
  for fact in facts {
    if fact is :length(length) { return length }
  }

  none
}

fn count_in(facts: [Fact], letter: u8) -> Int? {
  for fact in facts {
    if fact is :count(counted, times) and counted == letter { return times }
  }

  none
}

view Tile(letter: u8, count: Int?) {
  <button
    type="button"
    class="plain tile"
    class.absent={count == 0}
    disabled={count is not none}
    on.click={game.suggest(game.flight.run_of(letter))}
  >
    <b>"{Char(letter)}"</b>
    <small>
      if count is some(times) { "×{times}" } else { "?" }
    </small>
  </button>
}

view Orders(facts: List<Fact>) {
  <ul class="orders">
    for at, fact in facts key at {
      if fact is :order(letters, is_found) {
        spaced = letters.chars.list().map(letter => "{letter}").join("…")
        <li class.found={is_found}>
          if is_found { "has {spaced}" } else { "no {spaced}" }
        </li>
      }
    }
  </ul>
}

// Checks the sign that's being lettered against the answers, before it's spent.
view Verdict(guess: Str, clues: List<Clue>) {
  if objection(guess, clues) is some(clue) {
    <p class="verdict">
      <Icon name={icons.x}/>
      "{guess} would have said {distance(clue.sign, guess)} to {sign_in_words(clue.sign)}, not {clue.edits}."
    </p>
  } else {
    <p class="verdict fits"><Icon name={icons.check}/>"{guess} fits every answer so far."</p>
  }
}
