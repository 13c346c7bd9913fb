// The trip card that she has open, which every tab shows. It's saved apart from the records, so
// that Undo never opens or closes one, and one that can't be read takes no records with it.
import storage
import ./card { Card }

const key = "card"

live slot = storage.slot<Card?>(key, none)

pub live current = @slot.value
pub live is_unreadable = @slot.is_unreadable

// A card that another tab has only just opened isn't replaced.
pub fn head_out(card: Card) {
  @slot.change(open => if open is none { open = copy card })
}

pub fn tick(serial: Int, is_found: Bool) {
  @slot.change(open => if edit open is some(card) { card.tick(serial, is_found) })
}

pub fn close(card: Card) {
  @slot.change(open => if open == card { open = none })
}

// Another tab may only just have ticked, closed or logged it.
pub fn is_still(card: Card) -> Bool {
  @slot.read_again()
  @current == card
}

// This ends the notice about it. The slot wouldn't save a none, since it already shows one.
pub fn forget_unreadable() {
  @slot.read_again()
  if @is_unreadable { _ = Storage.set(:local, key, none) }
}
