// What rooms are called, and what a party notices on first finding one.
import random { Rng }

pub data Scenery { name: Text, detail: Text }

const moods: List<(Text, Text)> = [
  ("Flooded", "Black water comes up to our knees."),
  ("Whispering", "The walls repeat what we said an hour ago."),
  ("Collapsed", "We crawl under what used to be the ceiling."),
  ("Mossy", "The moss glows faintly wherever we've trodden."),
  ("Scorched", "Four shadows are burned into the wall."),
  ("Frozen", "Our breath falls to the floor as snow."),
  ("Gilded", "The gold on the walls turns out to be paint."),
  ("Silent", "Not even our boots make a sound."),
  ("Crooked", "A dropped button rolls away uphill."),
  ("Dripping", "Something drips, and we agree that it's water."),
  ("Forgotten", "The dust is as deep as a mattress."),
  ("Webbed", "The webs hiss as the torch goes through them."),
]

const halls: List<(Text, Text)> = [
  ("Crypt", "One of the lids has been pushed off from inside."),
  ("Gallery", "Every portrait has been turned to face the wall."),
  ("Cistern", "Blind white fish rise to the light."),
  ("Chapel", "Someone still puts fresh flowers on the altar."),
  ("Armory", "The spears have rusted into a single hedge."),
  ("Library", "The books fall to powder as we read their spines."),
  ("Kitchen", "The cauldron is warm."),
  ("Vault", "Somebody tunneled out of here, and not in."),
  ("Barracks", "A game of dice lies unfinished on a bunk."),
  ("Forge", "The anvil rings softly, with nobody near it."),
  ("Cellar", "The wine has turned to vinegar. We check twice."),
  ("Ossuary", "The skulls have been sorted by size."),
]

// Returns every kind of room once, shuffled.
pub fn deal(edit rng: Rng) -> List<Scenery> {
  var deck = List<Scenery>()
  for row, (mood, feel) in moods {
    for column, (hall, sight) in halls {
      deck.push(Scenery {
        name: "the {mood} {hall}",
        detail: if (row + column) % 2 == 0 { feel } else { sight },
      })
    }
  }

  rng.shuffle(edit deck)
  deck
}
