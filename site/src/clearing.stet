// Clear, with its Undo and "Swap back".
import widgets/toasts
import ./mud/pile { Pile }
import ./play
import ./saving

pub action clear_ledge() {
  overlap if running

  var put_aside = swap_in(Pile())
  var is_wanted = await toasts.show_with_button("The ledge is washed clean.", "Undo")

  // There may be new mud on the ledge by now, which mustn't go without the same chance.
  while is_wanted {
    put_aside = swap_in(put_aside)
    if put_aside.bodies.is_empty() { return }
    blobs = put_aside.bodies.size.with_noun("blob", "blobs")
    is_wanted = await toasts.show_with_button("That took {blobs} off the ledge.", "Swap back")
  }
}

// Puts a castle on the ledge, and returns the one that was there.
fn swap_in(take castle: Pile) -> Pile {
  replaced = copy play.pile
  play.start_from(castle)
  saving.save()
  replaced
}
