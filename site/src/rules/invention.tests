import codec
import sha256
import ./definition { Trait }
import ./language { Language, inherited_languages }
import ./standard { Flaw, find_flaw, possible, shape, traits_that_matter }

fn shapes_of_the_four() -> Set<List<Size>> {
  Set.of(inherited_languages.map(language => shape(kin => language.word_for(kin).place())))
}

// For each number in turn, the first attempt that meets the standard and isn't taken already.
fn find_attempts() -> List<u32> {
  var taken = shapes_of_the_four(), found = List<u32>()
  for number in 1..=last_number {
    var attempt: u32 = 0
    while find_flaw(word_count(number), kin => place_in_attempt(number, attempt, kin)) is not none
        or taken.has(shape(kin => place_in_attempt(number, attempt, kin))) {
      attempt += 1
    }

    taken.add(shape(kin => place_in_attempt(number, attempt, kin)))
    found.push(attempt)
  }

  found
}

test "each number has its first attempt that meets the standard" {
  set_time_limit(3m)
  expect find_attempts() == attempts
}

test "no two of the 1,003 languages divide the pairs alike" {
  var shapes = shapes_of_the_four()
  for number in 1..=999 { shapes.add(shape(kin => place_for(number, kin))) }
  expect shapes.size == 1003
}

test "each trait matters in at least 50 of the numbers" {
  set_time_limit(2m)
  var counts = Map<Trait, Int>()
  for number in 1..=999 {
    for kind in traits_that_matter(kin => place_for(number, kin)) {
      counts.get_or_insert(kind, 0) += 1
    }
  }

  expect Trait.all.all(kind => counts[kind] >= 50)
}

// If this fails, mend the code and never the fingerprint, or players' notebooks will start over.
test "every number gives the rules that it gave when it was first released" {
  var places = List<u8>()
  for number in 1..=999 {
    for kin in possible { places.push(u8(place_for(number, kin))) }
  }

  expect codec.hex(sha256.sha256(places))
    == "7243c1d5be24c5cba4687fdc7a4a3a11295261f9f1e46e144e3d604b4cee99c9"
}

fn flaw_of(language: Language) -> Flaw? {
  find_flaw(language.words().size, kin => language.word_for(kin).place())
}

// Only generation and link matter in Sevani, and Una calls nobody by Nuli's pimi.
test flaw_of {
  :torru  => none
  :sevani => :too_few_traits
  :nuli   => :too_few_or_many_guests
}
