// The rows of a gap's list: its past values, and those that her renames make of them.
import ./pattern { Pattern }
import ./ranking { Choice }
import ./refusal
import ./rename { Rename }

// `choice` is the number of the past value that the row has, or that it was made from.
pub data Offer { choice: Size, carried: List<u8>? = none }

pub fn Offer.value(self, choices: [Choice]) -> [u8] {
  if @carried is some(value) { value } else { choices[@choice].value }
}

// Each carried row is directly above its past value, and a value is only listed at its highest
// place.
pub fn of(chosen: Pattern, gap: Size, choices: [Choice], renames: [Rename]) -> List<Offer> {
  if renames.is_empty() {
    return List.filled_by(choices.size, choice => Offer { choice })
  }

  var offers = List<Offer>(), listed = Set<List<u8>>()
  listed.reserve(choices.size)
  for choice, past in choices {
    if rename.apply(renames, past.value) is some(carried)
        and refusal.of(chosen, gap, carried) is none
        and listed.add(carried) {
      offers.push(Offer { choice, carried })
    }

    if listed.add(past.value) { offers.push(Offer { choice }) }
  }

  offers
}
