// "Thence by descent" and "then sold", as a reader of the records sees them.
import ./readings { acquisitions_in, ownerships_in, record_of }

test "an object goes from the owner before thence by descent, and not to her" {
  object = record_of("John Orr; Mary Hale, by 1850, thence by descent; sold to Edith Vane, 1990")
  [descent, sale] = acquisitions_in(object) else panic("two transfers")
  expect descent.to is none and sale.from is none
  expect descent.from?.party == ownerships_in(object)[1].owner.party
}
