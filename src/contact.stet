// Finds how well each stake touches the soil.
//
// The source only sees a whole circuit. So a stake is tested against its neighbors in parallel,
// which add little to its own resistance.
import ./instrument { SourceOutput }
import ./rig { Rig }

const neighbors = 8
pub const max_good_ohms = 5000
pub const max_usable_ohms = 50_000

pub type GoodOhms = Int where 0 <= it <= max_good_ohms
pub type DryOhms = Int where max_good_ohms < it <= max_usable_ohms
pub type TooDryOhms = Int where it > max_usable_ohms

// The ohms include the rest of the test's circuit, so they're a little high.
pub type Contact =
  | good(ohms: GoodOhms)
  | dry(ohms: DryOhms)         // It's used, but it limits the current and adds noise.
  | too_dry(ohms: TooDryOhms)  // It isn't used.
  | loose                      // No current passed.

fn judge(output: SourceOutput) -> Contact {
  if output.microamps == 0 { return :loose }
  ohms = Int(output.millivolts) * 1000 / Int(output.microamps)
  if ohms <= max_good_ohms {
    :good(ohms)
  } else if ohms <= max_usable_ohms {
    :dry(ohms)
  } else {
    :too_dry(ohms)
  }
}

// Returns none for a stake that can't be used.
pub fn Contact.usable_ohms(self) -> Int? {
  match self {
    :good(ohms) => ohms
    :dry(ohms) => ohms
    :too_dry(_) | :loose => none
  }
}

pub fn Contact.needs_water(self) -> Bool { self is not :good(_) }

// Puts the better contact first.
pub fn Contact.rank(self) -> Int {
  match self {
    :good(ohms) => ohms
    :dry(ohms) => ohms
    :too_dry(ohms) => ohms
    :loose => Int.max_value()
  }
}

// `ohms` is the rank of a test between the partner and one other stake.
data Pair { partner: Int, ohms: Int }

// Tests each stake that isn't good against `best`, and returns the one that did best.
fn retry_against(edit driver: Rig, edit contacts: [Contact], best: Int) -> Pair? {
  claim rig.is_source_off() and rig.are_relays_open() and driver.knows_every_rest()
  claim driver.rest == old driver.rest

  var lowest: Pair? = none
  for stake in 0..contacts.size {
    if stake == best or not contacts[stake].needs_water() { continue }
    again = judge(driver.test_contact(u16(stake), u16(best), u16(best)))

    // Neither stake can be worse than the two together.
    for tested in [stake, best] {
      if again.rank() < contacts[tested].rank() { contacts[tested] = again }
    }

    if lowest is not some(pair) or again.rank() < pair.ohms {
      lowest = Pair { partner: stake, ohms: again.rank() }
    }
  }

  lowest
}

// Returns the contact of each of the rig's stakes.
pub fn test_all(edit driver: Rig) -> List<Contact> {
  claim rig.is_source_off() and rig.are_relays_open() and driver.knows_every_rest()
  claim driver.rest == old driver.rest

  stakes = driver.rested_at.size
  var contacts = List<Contact>()
  for stake in 0..stakes {
    first = max(min(stake - neighbors / 2, stakes - 1 - neighbors), 0)
    last = min(first + neighbors, stakes - 1)
    contacts.push(judge(driver.test_contact(u16(stake), u16(first), u16(last))))
  }

  // A good stake in a dry patch gets the blame for its neighbors, so it's tried again. That can
  // show a better stake to try the others against, so this goes on while it finds a better pair.
  var best = contacts.find_min_by(contact => contact.rank()) else panic("a line has stakes")
  var best_pair_ohms = Int.max_value()
  while retry_against(edit driver, edit contacts, best) is some(pair) {
    // The partner can only be the better of the two if it makes up less than half of the pair.
    if pair.ohms >= best_pair_ohms or pair.ohms / 2 >= contacts[best].rank() { break }
    (best, best_pair_ohms) = (pair.partner, pair.ohms)
  }

  contacts
}
