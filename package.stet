stet 56 sha384:658c0ceddce032c2ec93ad0d6c2df790ca35b82e3f3ce2910de0543e517042ed50e513aa28f6096ac7d51be6bb79e9c1

// The sites that the page may load from or send to. It checks each address against this as it runs (stet doc NEEDS, Pages).
limits site
  may connect to self

  // A view that played on a copy of the shift could learn a name without spending a sign.
  only site/src/state/save may use site/src/rules/shift.Shift.play

  // A move or a new shift has one way into the save, with the checks that go with it.
  only site/src/state/game may use site/src/state/save.play
  only site/src/state/new_shift may use site/src/state/save.start, site/src/state/save.open_link

  // Any function in the rules can read a waiting traveler's name, so the page may call only those
  // that are listed here, file by file. Before you add one that's given a round or a shift, claim
  // in rules/secrecy.stet that it tells no more than the answers do.
  only site/src/rules/ may use site/src/rules/ except site/src/rules/clues.stet, site/src/rules/distance.stet, site/src/rules/flights.stet, site/src/rules/lineup.stet, site/src/rules/link.stet, site/src/rules/notes.stet, site/src/rules/round.stet, site/src/rules/shift.stet, site/src/rules/sign.stet, site/src/rules/sorting.stet, site/src/rules/stars.stet
  only site/src/rules/ may use site/src/rules/clues.stet except site/src/rules/clues.objection
  only site/src/rules/ may use site/src/rules/distance.stet except site/src/rules/distance.distance
  only site/src/rules/ may use site/src/rules/flights.stet except site/src/rules/flights.Flight.alphabet, site/src/rules/flights.Flight.passes_spelling_check, site/src/rules/flights.Flight.run_of
  only site/src/rules/ may use site/src/rules/lineup.stet except site/src/rules/lineup.Column.in_name, site/src/rules/lineup.Column.on_sign, site/src/rules/lineup.line_up
  only site/src/rules/ may use site/src/rules/link.stet except site/src/rules/link.follow_link, site/src/rules/link.link_to, site/src/rules/link.page_of, site/src/rules/link.read_link
  only site/src/rules/ may use site/src/rules/notes.stet except site/src/rules/notes.Notes.count, site/src/rules/notes.Notes.length, site/src/rules/notes.Notes.orders, site/src/rules/notes.Notes.places, site/src/rules/notes.Notes.shortlist
  only site/src/rules/ may use site/src/rules/round.stet except site/src/rules/round.Round.clues, site/src/rules/round.Round.forecast, site/src/rules/round.Round.has_hint, site/src/rules/round.Round.has_met, site/src/rules/round.Round.hint, site/src/rules/round.Round.is_over, site/src/rules/round.Round.name_of, site/src/rules/round.Round.names_left, site/src/rules/round.Round.names_met, site/src/rules/round.Round.notebook, site/src/rules/round.Round.travelers, site/src/rules/round.Round.waiting
  only site/src/rules/ may use site/src/rules/shift.stet except site/src/rules/shift.Shift.is_in_progress, site/src/rules/shift.Shift.latest_flight, site/src/rules/shift.Shift.new, site/src/rules/shift.Shift.next_flight, site/src/rules/shift.Shift.play, site/src/rules/shift.Shift.round, site/src/rules/shift.Shift.stars_for, site/src/rules/shift.Shift.total_signs, site/src/rules/shift.Shift.total_stars, site/src/rules/shift.start_afresh
  only site/src/rules/ may use site/src/rules/sign.stet except site/src/rules/sign.read_sign
  only site/src/rules/ may use site/src/rules/sorting.stet except site/src/rules/sorting.groups, site/src/rules/sorting.pools
  only site/src/rules/ may use site/src/rules/stars.stet except site/src/rules/stars.stars

ui site/
