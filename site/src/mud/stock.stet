// All that the page's figures, hints and buttons say about the mud, as it was at one moment.
import ./hand { Hand }
import ./pile { Pile }
import ./swallows
import ./tally { Tally, tally_of }

pub data Stock {
  tally: Tally,
  is_soggy: Bool,
  is_out_of_room: Bool,
  has_nest: Bool,
  can_nest: Bool,
}

pub fn Stock.of(pile: Pile, hand: Hand, was_soggy: Bool = false) -> Stock {
  tally = tally_of(pile)
  Stock {
    tally,
    // It takes more soft blobs to start this than to keep it, so that the hint doesn't flicker.
    is_soggy: tally.soft >= (if was_soggy { 20 } else { 60 }),
    is_out_of_room: hand.is_out_of_room(pile),
    has_nest: swallows.is_nest_finished(pile),
    can_nest: swallows.next_place(pile) is not none,
  }
}
