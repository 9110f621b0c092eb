import ./instrument { Instrument }
import ./samples { Soil }
import ./simulator { Simulator }
import ./site { Site }

fn contacts_of(ohms: [F64]) -> List<Contact> {
  var field = Site { stakes: ohms.size }
  for stake, value in ohms { field.contact_ohms[u16(stake)] = value }
  var driver = Rig(field.stakes, 1000)
  with Instrument = Simulator(field, 1000) { test_all(edit driver) }
}

const loose = Soil.loose.ohms

test "each limit belongs to the better kind" {
  expect judge(SourceOutput { microamps: 1000, millivolts: 5000 }) == :good(5000)
  expect judge(SourceOutput { microamps: 1000, millivolts: 5001 }) == :dry(5001)
  expect judge(SourceOutput { microamps: 1000, millivolts: 50_000 }) == :dry(50_000)
  expect judge(SourceOutput { microamps: 1000, millivolts: 50_001 }) == :too_dry(50_001)
}

test "a bad stake is found wherever it is, and its neighbors aren't blamed" {
  var ohms = List.filled(12, 800.0)
  bad = each(0..12)
  (value, expected) = each(
    (20_000.0, Contact.dry(20_100)),
    (399_900.0, Contact.too_dry(400_000)),
    (loose, Contact.loose),
  )
  ohms[bad] = value
  contacts = contacts_of(ohms)
  expect contacts[bad] == expected
  expect contacts.count(contact => contact.needs_water()) == 1
}

test "a good stake among loose ones is cleared by its second try" {
  var ohms = List.filled(20, loose)
  for stake in [0, 1, 14] { ohms[stake] = 800.0 }
  contacts = contacts_of(ohms)
  expect contacts[14] == :good(1600)
  expect contacts.count(contact => contact == :loose) == 17
}

test "every watered stake on a parched line is cleared, even the one that looks best" {
  var ohms = List.filled(30, 500_000.0)
  watered = [5, 10, 15, 20, 25]
  for stake in watered { ohms[stake] = 1000.0 }
  contacts = contacts_of(ohms)
  for stake in watered { expect contacts[stake] == :good(2000) }
}

// Stakes 19 and 29 are the best, but their neighbors make them look worse than the first nine.
test "the best stakes are tried against each other, even if a worse one looks better" {
  var ohms = List.filled_by(40, stake => if stake < 9 { 45_000.0 } else { 1.0e6 })
  for stake in [19, 29] { ohms[stake] = 8000.0 }
  contacts = contacts_of(ohms)
  expect contacts[19] == :dry(16_000) and contacts[29] == :dry(16_000)
}

test "a line with no contact at all" {
  expect contacts_of([loose, loose, loose, loose]) == [:loose, :loose, :loose, :loose]
}

type Ohms = Int where 1 <= it <= 150_000

test "no stake looks better than it is, or worse than its neighbors explain" (values: [Ohms; 9]) {
  contacts = contacts_of(values.map(value => F64(value)))
  worst = values.max() else panic("there are values")
  for stake, value in values {
    expect value <= contacts[stake].rank() <= value + worst / 8 + 1
  }
}

// The line has one soil at its left end and another along the rest, where three odd stakes stand.
// Two of those are neighbors, or else none are.
test "a stake that's listed for watering is blamed for no more than the best other stake" {
  (left, right) = (each(Soil.all), each(Soil.all))
  var ohms = List.filled_by(40, stake => if stake < 9 { left.ohms } else { right.ohms })
  ohms[15] = each(Soil.all).ohms
  odd = each(Soil.all)
  for stake in [25, each(26, 33)] { ohms[stake] = odd.ohms }
  contacts = contacts_of(ohms)

  // A good stake is tested no further, so it's only known to be as good as it reads.
  known = List.filled_by(40, stake => match contacts[stake] {
    :good(reading) => F64(reading)
    else => ohms[stake]
  })

  // Unless two neighbors touch the soil, no first test passes a current. See NOTES.md.
  has_circuit = List
    .filled_by(36, first => ohms[first..first + 5].count(value => value != loose))
    .any(touching => touching >= 2)
  for stake, contact in contacts {
    if contact.usable_ohms() is some(reading) { expect F64(reading) >= ohms[stake] }

    others = known[..stake] + known[stake + 1..]
    pair = ohms[stake] + (others.min_by(value => value) else panic("there are others"))

    // Up to 200 kΩ the source holds 1 mA, so a test is exact.
    if has_circuit and contact.needs_water() and pair <= 200_000.0 {
      expect F64(contact.rank()) <= pair
    }
  }
}
