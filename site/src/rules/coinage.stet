// The words of an invented language: how each is spelled, and the gift in its verse.
//
// What a number gives depends on the size and order of the lists here, so they have to stay as they
// are. coinage.tests holds every number to its fingerprint.
import ./dice { Dice }
import ./invention { Number, word_count }

// One of a number's words.
pub data Coinage { number: Number, place: Size } where place < word_count(number)

pub fn coinages(number: Number) -> List<Coinage> {
  claim every coinage: Coinage { result.has(coinage) == (coinage.number == number) }

  List.filled_by(word_count(number), place => Coinage { number, place })
}

// Letters that are put together by chance can spell anything, so these were picked by hand. A
// language takes each of its words from a different row.
const spellings: [[Str; 12]; 15] = [
  ["bano", "belu", "bemi", "bovi", "bima", "boru", "balo", "besi", "buvi", "badu", "beno", "bilu"],
  ["danu", "delo", "dimu", "dova", "duni", "daru", "dezi", "dila", "doru", "dofi", "dema", "duva"],
  ["fenu", "feli", "filo", "fomi", "fira", "fesa", "folu", "favi", "fimo", "fozi", "faru", "fevo"],
  ["halu", "hemi", "hilo", "hovi", "hudi", "hano", "helu", "hima", "hodu", "huvi", "hati", "hesa"],
  ["kalo", "kemi", "kilu", "kova", "kanu", "kedo", "kimo", "kori", "kavi", "kesa", "kiva", "kobu"],
  ["lami", "lenu", "lira", "lomi", "luvi", "lano", "levo", "limu", "loru", "lidu", "latu", "luma"],
  ["malu", "meli", "miko", "mozi", "mavo", "mesi", "milu", "modu", "mura", "mavi", "meto", "miru"],
  ["nalo", "nefi", "nilu", "novi", "nuvo", "naru", "nevo", "nidu", "nolu", "navi", "nesu", "niva"],
  ["palu", "pemi", "pilo", "povi", "pavo", "pelu", "pira", "podi", "pano", "pazu", "pevi", "puvi"],
  ["ralo", "refi", "rilu", "romi", "ruzo", "ravi", "relo", "rima", "rodu", "ruvi", "ranu", "resa"],
  ["salu", "sela", "simu", "sovi", "sulo", "savo", "senu", "siro", "sobu", "suma", "sadu", "seni"],
  ["talu", "temi", "tilo", "tovi", "tumi", "tavo", "telu", "tima", "toki", "tuvi", "tanu", "teza"],
  ["valo", "vemi", "vilo", "vona", "vuki", "vanu", "vedo", "vima", "voli", "vesa", "varu", "vipo"],
  ["yalo", "yemi", "yilu", "yoma", "yuli", "yanu", "yedu", "yima", "yofi", "yuvi", "yaru", "yeso"],
  ["zalo", "zemi", "zilu", "zova", "zuli", "zanu", "zeto", "zima", "zoki", "zuva", "zaru", "zevi"],
]

pub fn Coinage.spelling(self) -> Str {
  from constants

  var dice = Dice(u16(@number), :spellings)
  row = spellings[dice.deal(spellings.size, @place)]
  dice = dice.branch(0)
  row[dice.below(row.size)]
}

// Each has the rest of a couplet that begins with "Your" and a word. The second line is `answered`
// if the verse says what its guests call the baby, and that word goes in the blank.
pub table Gift | first: Str               | plain: Str                                 | answered: Str {
  snail        | "bring a sleepy snail"   | "that draws for you a silver trail."       | "to draw their _’s silver trail."
  hare         | "bring a velvet hare"    | "that tiptoes up the creaking stair."      | "and leave it in their _’s care."
  cat          | "bring a drowsy cat"     | "to purr upon the bedside mat."            | "to purr upon their _’s mat."
  cherry       | "bring a cherry sweet"   | "and lay it gently at your feet."          | "and lay it at their _’s feet."
  vine         | "bring a trailing vine"  | "with grapes on which the dewdrops shine." | "and sing, “Sleep sound, dear _ mine.”"
  corn         | "bring a sheaf of corn"  | "to bless the day that you were born."     | "to greet their _ in the morn."
  umbrella     | "hold umbrellas high"    | "to keep your little blanket dry."         | "to keep their little _ dry."
  rainbow      | "bring a rainbow bright" | "to hang above you through the night."     | "to arch across their _’s night."
  snowflake    | "bring a flake of snow"  | "from where the quiet north winds blow."   | "because they love their _ so."
  crown        | "bring a paper crown"    | "to wear when you go into town."           | "to match their _’s sleeping gown."
  book         | "bring a book of rhymes" | "to read to you a hundred times."          | "to read their _ fifty times."
  guitar       | "bring an old guitar"    | "and strum to wake the evening star."      | "to lull their _ from afar."
  cake         | "bring a honey cake"     | "to keep for when you’re wide awake."      | "they’ve baked for their own _’s sake."
  clover       | "bring a clover green,"  | "the luckiest you’ve ever seen."           | "the first their _ will have seen."
  seed         | "bring a seed to sow"    | "and sit with you to watch it grow."       | "and stay to watch their _ grow."
  nut          | "bring a hazelnut"       | "and wait until your eyes are shut."       | "and see their _’s eyelids shut."
  map          | "bring a treasure map"   | "to study while you take your nap."        | "and spread it on their _’s lap."
  clock        | "bring a cuckoo clock"   | "that only whispers tick and tock."        | "to hush their _, tick and tock."
  castle       | "bring a castle small"   | "with room inside for one and all."        | "to make their _ queen of all."
  train        | "bring a wooden train"   | "that puffs to sleep and back again."      | "to take their _ down the lane."
  balloon      | "bring a red balloon"    | "to float you halfway to the moon."        | "to lift their _ to the moon."
  rose         | "bring a garden rose"    | "to tickle you upon the nose."             | "to hold beneath their _’s nose."
}

pub fn Coinage.gift(self) -> Gift {
  var dice = Dice(u16(@number), :gifts)
  Gift.all[dice.deal(Gift.all.size, @place)]
}
