// The rows of a gap's list: its past values, and those that her renames make of them.
import ./pattern { Pattern }
import ./ranking { Choice }
import ./refusal
import ./rename { Rename }

// `choice` is the number of the past value that the row has, or that it was made from.
pub data Offer { choice: Size, carried: List<u8>? = none }

pub fn Offer.value(self, choices: [Choice]) -> [u8] {
  if @carried is some(value) { value } else { choices[@choice].value }
}

// Each carried row is directly above its past value, and a value is only listed at its highest
// place.
pub fn of(chosen: Pattern, gap: Size, choices: [Choice], renames: [Rename]) -> List<Offer> {
  // Every past value is still offered.
  claim every past in choices {
    any offer in result {
      if offer.carried is some(value) {
        value == past.value
      } else {
        choices[offer.choice].value == past.value
      }
    }
  }

  // Any other row is marked as carried, comes of the renames, and wouldn't be refused.
  claim every offer in result {
    offer.choice < choices.size
      and if offer.carried is some(value) {
        rename.apply(renames, choices[offer.choice].value) == value
          and refusal.of(chosen, gap, value) is none
      }
  }

  // The rows keep the order of the past values, and without a rename they're just those.
  claim every later in 0..result.size {
    every earlier in 0..later { result[earlier].choice <= result[later].choice }
  }

  claim if renames.is_empty() {
    result.size == choices.size and every row, offer in result { offer == Offer { choice: row } }
  }

  if renames.is_empty() {
    return List.filled_by(choices.size, choice => Offer { choice })
  }

  var offers = List<Offer>(), listed = Set<List<u8>>()
  listed.reserve(choices.size)
  for choice, past in choices {
    if rename.apply(renames, past.value) is some(carried)
        and refusal.of(chosen, gap, carried) is none
        and listed.add(carried) {
      offers.push(Offer { choice, carried })
    }

    if listed.add(past.value) { offers.push(Offer { choice }) }
  }

  offers
}
