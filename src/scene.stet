// The dice for one party's turn, and the story that will go in its journal.
import random { Rng }

pub type Scene { pub dice: Rng, pub readonly now: Moment, sentences: List<Text> = [] }

pub fn Scene.new(dice: Rng, now: Moment) -> Scene { Scene { dice, now } }

pub fn Scene.succeeds(edit self, percent: Int) -> Bool { @dice.below(100) < percent }

pub fn Scene.tell(edit self, take sentence: Text) { @sentences.push(sentence) }

pub fn Scene.story(self) -> Text { @sentences.join(" ") }

// The words that tell a player which order was behind a choice. They count from 1.
pub fn by_order(position: Size?) -> Text {
  if position is some(at) { " (order {at + 1})" } else { "" }
}
