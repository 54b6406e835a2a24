// The words of the lullabies. A word of the language is written between asterisks.
import ./coinage { Coinage, coinages }
import ./family { Pair, Person, baby, pair_of }
import ./language { Language, Word }

// A verse is named for the gift in it.
pub type Verse =
  | lamp
  | shell
  | song
  | boat
  | star
  | milk
  | plume
  | fish
  | drum
  | willow
  | bell
  | lily
  | fire
  | key
  | apple
  | pine
  | wool
  | stone
  | bird
  | pearl
  | anchor
  | compass
  | breeze
  | turtle
  | sun
  | invented(Coinage)

// A verse invites everyone whom the baby calls by this word.
pub table Verse.word(self) -> Word {
  :lamp              => :nema
  :shell             => :dalo
  :song              => :umbo
  :boat              => :keki
  :star              => :lulo
  :milk              => :amu
  :plume             => :sili
  :fish              => :vetu
  :drum              => :roko
  :willow            => :oyo
  :bell              => :gawa
  :lily              => :nini
  :fire              => :maru
  :key               => :toba
  :apple             => :zuzu
  :pine              => :peli
  :wool              => :yaka
  :stone             => :hoke
  :bird              => :bibi
  :pearl             => :ena
  :anchor            => :osha
  :compass           => :kuma
  :breeze            => :tuhe
  :turtle            => :sefo
  :sun               => :mido
  :invented(coinage) => :invented(coinage)
}

pub fn Verse.language(self) -> Language { @word().language() }

// Some verses also say what their guests call her.
pub table Verse.reply(self) -> Word? {
  :lamp              => :lulo
  :boat              => :pimi
  :star              => :nema
  :fish              => :nini
  :willow            => :oyo
  :fire              => :bibi
  :apple             => :zuzu
  :pearl             => :ena
  :compass           => :wiwi
  :invented(coinage) => shared_reply(:invented(coinage))
  else               => none
}

fn babys_pairs() -> List<Pair> {
  claim every pair: Pair { result.has(pair) == (pair.speaker == baby) }

  Person.all.filter_map(person => pair_of(baby, person))
}

// What all those whom the baby calls by this word call her, if they agree.
fn shared_reply(word: Word) -> Word? {
  claim if result is some(reply) {
    every pair: Pair {
      if pair.speaker == baby and word.is_used_for(pair) { reply.is_used_for(pair.reversed()) }
    }
  }

  hers = babys_pairs().filter(pair => word.is_used_for(pair))
  reply = word.language().term((try hers.first()).reversed())
  if hers.all(pair => reply.is_used_for(pair.reversed())) { reply } else { none }
}

fn invented_couplet(coinage: Coinage, reply: Word?) -> Text {
  gift = coinage.gift()
  second = reply.map(word => gift.answered.replace("_", "*{word.spelling()}*")) else "{gift.plain}"
  "Your *{coinage.spelling()}* {gift.first}/{second}"
}

table couplet(verse: Verse) -> Text {
  :lamp              => "Your *nema* come, and bring a light/to watch their *lulo* through the night."
  :shell             => "Your *dalo* come, and bring a shell/with all the sea inside to tell."
  :song              => "Your *umbo* come, so old and slow,/and bring the songs of long ago."
  :boat              => "Your *keki* come, and bring a boat/to set their *pimi*’s dreams afloat."
  :star              => "Your *lulo* come, though they are tall,/with stars for *nema*, new and small."
  :milk              => "Your *amu* bring the milk for you,/and you have more of them than two."
  :plume             => "Your *sili* bring a heron’s plume/and tiptoe round the quiet room."
  :fish              => "Your *vetu* bring a silver bream/to swim inside their *nini*’s dream."
  :drum              => "Your *roko* bring a drum to play,/but hush, they’ll save it for the day."
  :willow            => "Your *oyo* bring a willow bough,/for you’re their little *oyo* now."
  :bell              => "Your *gawa* cross the stream as well,/and each one rings a wedding bell."
  :lily              => "Your *nini* come, the last of all,/with lilies from the waterfall."
  :fire              => "Your *maru* bring the hearthfire’s glow/to warm their *bibi* in the snow."
  :key               => "Your *toba* bring the iron key/that lets the sleepy lambs run free."
  :apple             => "Your *zuzu* bring an apple red/and leave it by their *zuzu*’s bed."
  :pine              => "Your *peli* bring a sprig of pine/from up beside the timberline."
  :wool              => "Your *yaka* bring a cloud of wool/and tease until the moon is full."
  :stone             => "Your *hoke* bring a mountain stone,/so you need never stand alone."
  :bird              => "Your *bibi* bring a little bird,/and that, my love, is every word."
  :pearl             => "Your *ena* bring a pearl to keep/and rock their *ena* off to sleep."
  :anchor            => "Your *osha* let the anchor down/to hold you safe in harbor town."
  :compass           => "Your *kuma* bring a compass true/to find their *wiwi*, which is you."
  :breeze            => "Your *tuhe* bring the western breeze/from over seven sleepy seas."
  :turtle            => "Your *sefo* bring a turtle home,/still dozing from the island foam."
  :sun               => "Your *mido* come when all is done/and bring, at last, the morning sun."
  :invented(coinage) => invented_couplet(coinage, verse.reply())
}

pub fn Verse.lines(self) -> List<Text> { couplet(self).split('/').list().map(line => "{line}") }

// The words that have to be defined before the verse can be sung.
pub fn Verse.words(self) -> List<Word> {
  if @reply() is some(reply) and reply != @word() { [@word(), reply] } else { [@word()] }
}

pub fn lullaby(language: Language) -> List<Verse> {
  claim every verse: Verse { result.has(verse) == (verse.language() == language) }

  match language {
    :nuli => [:lamp, :shell, :song, :boat, :star]
    :sevani => [:milk, :plume, :fish, :drum, :willow, :bell, :lily]
    :torru => [:fire, :key, :apple, :pine, :wool, :stone, :bird]
    :ishka => [:pearl, :anchor, :compass, :breeze, :turtle, :sun]
    :invented(number) => coinages(number).map(coinage => Verse.invented(coinage))
  }
}
