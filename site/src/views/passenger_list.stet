// An open passenger list. While a sign is being lettered, it shows how that would sort the names.
import ../state/game
import ../state/lettering
import ./cast { look_of }
import ./people { Portrait }
import ./sheet { Label, Place, Sheet }

pub view PassengerList() {
  live sheet = Sheet(game.round, lettering.sign)

  <h2>"Passenger list"</h2>
  <p class="guide">
    if lettering.sign is not none {
      "Sorted by the answer each would give."
    } else {
      "Start a sign, or pick a name, to see how it would split the list."
    }
  </p>
  <div class="sheet" class.sorted={lettering.sign is not none} style.--lines={@sheet.lines}>
    for item in @sheet.items key item.key() {
      match item {
        :label(line, label) => <Caption line={line} label={label}/>
        :name(name, place) => <Name name={name} place={place}/>
      }
    }
  </div>
}

view Caption(line: Int, label: Label) {
  match label {
    :pool(pool) => <h3 style.--line={line}>
      for traveler in pool.travelers { <Portrait look={look_of(game.flight, traveler)}/> }
      {pool_title(pool.travelers, pool.names.size)}
    </h3>
    :group(edits, lines) => <div
      class="group"
      style.--line={line}
      style.--span={lines}
      aria-hidden="true"
    >
      "{edits}"
    </div>
    :title(title) => <h3 style.--line={line}>{title}</h3>
  }
}

fn pool_title(travelers: [Int], names: Int) -> Text {
  looks = travelers.map(traveler => look_of(game.flight, traveler).label)
  who = if looks.size == 3 { "All three" } else { looks.join(" and ") }
  "{who}: {names.with_noun("name fits", "names fit")}"
}

view Name(name: Str, place: Place) {
  <button
    type="button"
    class="plain name {place.standing.name}"
    style.--line={place.line}
    style.--column={place.column}
    aria-description={description(place)}
    disabled={place.standing != :possible}
    on.click={lettering.suggest(name)}
  >
    {name}
  </button>
}

fn description(place: Place) -> Text {
  if place.edits is some(edits) { return "would answer {edits}" }
  match place.standing {
    :possible => "still fits"
    :met => "met"
    :crossed_off => "crossed off"
  }
}
