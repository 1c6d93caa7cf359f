// Which crowns may be cut back for a plant, and what each cut would give it.
import ./chore { Chore, PlantId, Refusal, Rival }
import ./sky { Light }
import ./stand { Stand, Year, is_in_roof }

const cuts_per_race = 6
const years_between_cuts = 10

pub data Cut { year: Year, rival: Rival }

// There are six at most, and two of one crown are ten years or more apart.
pub spec fn are_sparing(cuts: [Cut]) -> Bool {
  cuts.size <= 6 and every later in 0..cuts.size {
    every earlier in 0..later {
      cuts[earlier].rival != cuts[later].rival or cuts[later].year - cuts[earlier].year >= 10
    }
  }
}

// What README.md allows, in its own numbers.
pub spec fn may_cut(stand: Stand, id: PlantId, rival: Rival) -> Bool {
  stand.cuts.size < 6 and not is_spared(stand, rival) and would_help(stand, id, rival)
}

spec fn is_spared(stand: Stand, rival: Rival) -> Bool {
  (rival is :plant(id) and stand.plants[id].is_alive() and stand.plants[id].height >= 2400)
    or any cut in stand.cuts { cut.rival == rival and stand.year - cut.year < 10 }
}

spec fn is_other_crown(stand: Stand, id: PlantId, rival: Rival) -> Bool {
  match rival {
    :plant(other) => other != id and stand.plants[other].is_alive()
    :neighbor(index) => 0 <= index < stand.neighbors.size
  }
}

spec fn would_help(stand: Stand, id: PlantId, rival: Rival) -> Bool {
  is_other_crown(stand, id, rival) and stand.light_after_cut(id, rival) > stand.light_of(id)
}

// The cut that was this year's chore, if there was one.
pub spec fn cuts_in(stand: Stand) -> [Cut] {
  if stand.chore_done?.work is some(:cut_back(rival)) {
    [Cut { year: stand.year, rival }]
  } else {
    []
  }
}

pub fn cuts_left(stand: Stand) -> Int {
  claim result == 6 - stand.cuts.size

  cuts_per_race - stand.cuts.size
}

// Why this crown can't be cut for this plant, even if the race has cuts left.
pub fn crown_refusal(stand: Stand, id: PlantId, rival: Rival) -> Refusal? {
  claim (result is none) == (not is_spared(stand, rival) and would_help(stand, id, rival))

  if not rivals_of(stand, id).has(rival) { return :gives_no_light }
  if protection(stand, rival) is some(reason) { return reason }
  if stand.light_after_cut(id, rival) <= stand.light_of(id) { return :gives_no_light }
  none
}

// `light` is what the cut would give, and `protection` is why the crown can't be cut.
pub data Offer { rival: Rival, light: Light, protection: Refusal? }

// Every crown whose cutting would raise a plant's light, best first.
pub fn offers(stand: Stand, id: PlantId) -> List<Offer> {
  claim every rival: Rival {
    (any offer in result { offer.rival == rival }) == would_help(stand, id, rival)
  }

  claim every offer in result {
    (offer.protection is not none) == is_spared(stand, offer.rival)
  }

  claim every index in 1..result.size { result[index - 1].light >= result[index].light }

  // A cut gives exactly the light that was offered.
  claim every offer in result {
    chore = Chore { plant: id, work: :cut_back(offer.rival) }
    if stand.tended(chore) returns after { after.light_of(id) == offer.light }
  }

  present = stand.light_of(id)
  rivals_of(stand, id)
    .map(rival => Offer {
      rival,
      light: stand.light_after_cut(id, rival),
      protection: protection(stand, rival),
    })
    .filter(offer => offer.light > present)
    .sorted_by(offer => -Int(offer.light))
}

// Why this crown can't be cut for any plant, if it can't.
fn protection(stand: Stand, rival: Rival) -> Refusal? {
  claim (result is not none) == is_spared(stand, rival)

  if rival is :plant(id) and is_in_roof(stand.plants[id]) { return :in_roof }
  latest = try stand.cuts.last_where(cut => cut.rival == rival)
  if stand.year - latest.year < years_between_cuts { :cut_lately(latest.year) } else { none }
}

// The other living plants in roster order, and then the neighbors clockwise from north.
fn rivals_of(stand: Stand, id: PlantId) -> List<Rival> {
  claim every rival: Rival { result.has(rival) == is_other_crown(stand, id, rival) }

  var rivals = List<Rival>()
  for other, plant in stand.plants {
    if other != id and plant.is_alive() { rivals.push(:plant(other)) }
  }

  for index in 0..stand.neighbors.size { rivals.push(:neighbor(index)) }
  rivals
}
