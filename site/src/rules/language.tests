import ./family { Pair, Person, all_pairs }

// The pair's word in each of the four languages.
fn terms(speaker: Person, other: Person) -> Text {
  inherited_languages.map(language => language.term(Pair { speaker, other }).spelling()).join(" ")
}

expect terms(:joss, :sana) == "nema amu hoke osha"   // His mother
expect terms(:bea, :mira) == "nema amu maru kuma"    // Her mother's sister
expect terms(:lena, :zia) == "nema amu maru wiwi"    // The same, but younger than she is
expect terms(:otto, :teo) == "dalo vetu toba kuma"   // His father's brother
expect terms(:ida, :hana) == "nema vetu toba tuhe"   // Her father's sister
expect terms(:joss, :rafe) == "dalo vetu maru sefo"  // His mother's brother
expect terms(:bea, :una) == "pimi sili zuzu wiwi"    // Her mother's sister's daughter
expect terms(:otto, :una) == "pimi roko peli wiwi"   // His father's brother's daughter
expect terms(:ash, :lena) == "keki roko yaka tuhe"   // His father's sister's daughter
expect terms(:lena, :ash) == "pimi roko yaka mido"   // Her mother's brother's son
expect terms(:oda, :fia) == "lulo oyo bibi ena"      // Her great-great-granddaughter
expect terms(:mira, :dela) == "nema gawa hoke sefo"  // Her husband's mother
expect terms(:mira, :teo) == "keki gawa yaka mido"   // Her husband
expect terms(:bea, :pia) == "nema gawa maru sefo"    // Her mother's brother's wife
expect terms(:otto, :cal) == "dalo gawa toba sefo"   // His father's sister's husband
expect terms(:mira, :vida) == "nema gawa hoke sefo"  // Her husband's father's sister

test "every ordered pair has exactly one word in each language" {
  for language in inherited_languages {
    for pair in all_pairs() {
      expect language.words().count(word => word.is_used_for(pair)) == 1
    }
  }
}
