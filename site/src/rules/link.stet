// A link to a shift is the page's address, ending in `?shift=N`.
import url
import ./shift { Shift, ShiftNumber, start_afresh }

pub type Link = absent | bad | to(ShiftNumber)

// An address without its query and its fragment.
pub fn page_of(address: Str) -> Str { address.cut('#').0.cut('?').0 }

// It's given only the number, so that it can't tell anything else of a shift.
pub fn link_to(address: Str, number: ShiftNumber) -> Text { "{page_of(address)}?shift={number}" }

pub fn read_link(address: Str) -> Link {
  query = address.cut('#').0.cut('?').1 else return :absent
  digits = url.find_param(query, "shift") else return :absent
  number = digits.parse_digits(10) else return :bad
  :to(ShiftNumber.of(number) else return :bad)
}

pub type Outcome = started | already_over | needs_a_yes

// Starts a link's shift, unless it's this one and is over, or this one is in progress.
pub fn follow_link(edit shift: Shift, number: ShiftNumber) -> Outcome {
  if shift.number == number and shift.next_flight(:dawn) is none { return :already_over }
  if start_afresh(edit shift, number, none) { :started } else { :needs_a_yes }
}
