// Invents a name for each place.
import random { Rng }
import ./place { Kind, Place }
import ./point { pace }

const words = """
  Gallows Parrot Mutiny Barnacle Cutlass Doubloon Mermaid Kraken Lantern Pelican Monkey Turtle
  Thunder Whisper Shiver Grumble Biscuit Pickle Cannon Compass Moonrise Hiccup Serpent Skeleton
  Pegleg Seagull Lobster Treacle Tempest Driftwood Starfish Porridge Phantom Scallywag Puffin Walrus
  Cinnamon Mango Bramble Cobweb Echo Fortune Goblin Hazard Ivory Jackdaw Limpet Marmalade Nutmeg
  Octopus Plunder Raven Sapphire Toucan Urchin Vulture Weevil Buccaneer Castaway Dragon
  """.words()
  .list()
  .map(word => "{word}")

// Keep out patches have words of their own, so that drawing one doesn't take another place's name.
const grim_words = """
  Adder Nettle Scorpion Wolfsbane Hemlock Viper Hornet Gloom Dread Banshee Brimstone Nightshade
  Thistle Tarantula Crossbones Doom Ghoul Python Wasp Spider
  """.words()
  .list()
  .map(word => "{word}")

const beginnings = [
  "Bar", "Cor", "Dun", "Fen", "Gal", "Hob", "Kil", "Lor", "Mar", "Pen", "Sal", "Tor", "Zan",
]

const middles = ["", "", "a", "i", "o", "ra", "li", "an"]
const endings = ["go", "mora", "wick", "bo", "dora", "loo", "nock", "tan", "zee", "by"]

// A star stands for the word. Every name says what kind of thing it is.
table forms(kind: Kind) -> Str {
  :stamped(:woods) => "* Wood|* Forest|* Thicket|* Grove"
  :stamped(:rocks) => "* Rocks|* Stones|* Crags"
  :stamped(:hills) => "* Hills|* Heights|* Peaks"
  :stamped(:palm)  => "* Palm"
  :stamped(:hut)   => "* Hut|* Cabin"
  :stamped(:tower) => "* Tower|Fort *"
  :stamped(:well)  => "* Well"
  :stamped(:cave)  => "* Cave|* Grotto"
  :stamped(:wreck) => "* Wreck"
  :bay             => "* Bay|* Cove"
  :headland        => "Cape *|* Point|* Head"
  :lake            => "Lake *|* Lagoon"
  :island          => "* Island|* Isle"
  :keep_out        => "* Patch|* Peril"
}

// A name depends on roughly where its place is, so most names last while the map is being drawn.
// No two have the same word in them.
pub fn invent_names(edit places: List<Place>, seed: u32) {
  var used = Set<Text>()
  for edit place in places {
    spot = place.spots[0]
    var rng = random.stream(seed, spot.y / (8 * pace) * 100 + spot.x / (8 * pace))
    form = pick(edit rng, forms(place.kind).split('|').list())
    is_grim = place.kind == :keep_out
    stock = if is_grim { grim_words[..] } else { words[..] }
    var word = if is_grim or rng.chance(0.8) { pick(edit rng, stock) } else { coin_word(edit rng) }
    var tries = 0
    while used.has(word) {
      tries += 1
      word = if tries < 4 { pick(edit rng, stock) } else { coin_word(edit rng, tries / 8) }
    }

    place.name = form.replace("*", word)
    used.add(word)
  }
}

// Longer words never run out, however crowded the map is.
fn coin_word(edit rng: Rng, extra_syllables: Int = 0) -> Text {
  var word = "{pick(edit rng, beginnings)}"
  for _ in 0..=extra_syllables { word.add(pick(edit rng, middles)) }
  word + pick(edit rng, endings)
}

fn pick<T: Copy>(edit rng: Rng, choices: [T]) -> T { choices[rng.below(choices.size)] }
