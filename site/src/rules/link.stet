// A link to a shift is the page's address, ending in `?shift=N`.
import url
import ./flights { Flight }
import ./shift { Shift, ShiftNumber, start_afresh }

pub type Link = absent | bad | to(ShiftNumber)

// An address without its query and its fragment.
pub fn page_of(address: Str) -> Str {
  claim address.starts_with(result) and not result.has('?') and not result.has('#')
  claim result == address or address[result.size] is '?' | '#'

  address.cut('#').0.cut('?').0
}

// It's given only the number, so that it can't tell anything else of a shift.
pub fn link_to(address: Str, number: ShiftNumber) -> Text {
  claim result == "{page_of(address)}?shift={number}"
  claim read_link(result) == :to(number)

  // The page has no `?`, so the link's query is just what's added here.
  proof cut_join(page_of(address), '?', "shift=" + decimal(number))
  proof query_reads_back(decimal(number))
  "{page_of(address)}?shift={number}"
}

proof fn query_reads_back(digits: [u8]) {
  require every digit in digits { '0' <= digit <= '9' }
  claim url.params_of("shift=" + digits) == [url.SpecParam { name: "shift", value: digits }]

  spec query = "shift=" + digits
  prove query.parts('&') == [query]
  prove query == "shift" + ['='] + digits
  has_nothing_to_decode(digits)
}

proof fn has_nothing_to_decode(text: [u8]) {
  require not text.has('%') and not text.has('+')
  claim url.form_decode(text) == text

  if text.size > 0 { has_nothing_to_decode(text[1..]) }
}

pub fn read_link(address: Str) -> Link {
  // With the link taken out of the address, a reload has nothing to follow.
  claim if not address.has('?') { result == :absent }

  query = address.cut('#').0.cut('?').1 else return :absent
  digits = url.find_param(query, "shift") else return :absent
  :to(read_number(digits) else return :bad)
}

fn read_number(digits: Str) -> ShiftNumber? {
  spec is_plain = digits.size > 0 and every digit in digits.bytes { '0' <= digit <= '9' }
  spec value = value_of_digits(digits, 10)
  claim (result is not none) == (is_plain and 1 <= value <= 999_999)
  claim if result is some(number) { number == value }

  ShiftNumber.of(try digits.parse_digits(10))
}

pub type Outcome = started | already_here | needs_a_yes

// Starts a link's shift, unless it's this one, or this one is in progress.
pub fn follow_link(edit shift: Shift, number: ShiftNumber) -> Outcome {
  // A link never changes the shift that it names, or offers to.
  claim if old shift.number == number { result == :already_here and shift == old shift }

  // A link to another shift starts it afresh, but over a shift in progress it only asks.
  claim if old shift.number != number {
    if old shift.is_in_progress() {
      result == :needs_a_yes and shift == old shift
    } else {
      result == :started and shift == Shift(number)
    }
  }

  // A link never costs a sign or a hint while anyone is waiting.
  spec was_over = every flight in Flight.all { (old shift).round(flight).is_over() }
  claim every flight in Flight.all {
    round = (old shift).round(flight)
    was_over or (round.signs.is_empty() and round.hints.is_empty()) or shift == old shift
  }

  if shift.number == number { return :already_here }
  if start_afresh(edit shift, number, none) { :started } else { :needs_a_yes }
}

// Whatever the sender has played, a friend on the shift that their link names has their passengers.
pub proof fn a_friend_gets_the_same_passengers(address: Text, sent: Shift, played: Shift) {
  require read_link(link_to(address, sent.number)) == :to(played.number)
  claim every flight in Flight.all {
    played.round(flight).passengers == sent.round(flight).passengers
  }
}
