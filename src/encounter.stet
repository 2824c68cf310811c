// What happens when a party walks in on a monster. It's all over within the turn.
import ./monsters { Monster }
import ./orders { Action, first_to_follow, Situation }
import ./party { Party }
import ./scene { by_order, Scene }

pub type Outcome =
  | slain
  | slipped_past
  | ran_past
  | backed_out  // before any blow was struck
  | routed
  | beaten

const percent_to_hit = 70

// The party consults its orders before each round, and fights if none applies.
pub fn meet(edit party: Party, edit monster: Monster, edit scene: Scene, loot: Int) -> Outcome {
  // Nothing can stop a party on its way home, since it may have no torches for a detour.
  claim if party.is_homeward { result is not :backed_out and result is not :routed }
  claim if result is :slain {
    not monster.is_alive(scene.now)
  } else {
    monster.last_kill == old monster.last_kill
  }

  claim if result is :slipped_past { party.members == old party.members }
  claim if result is :ran_past { party.is_homeward and party.members != old party.members }
  claim (old party).is_beaten() or party.is_beaten() == (result is :beaten)

  scene.tell(
    "There's {monster.kind.title} here{if monster.wounds > 0 { ", already wounded" } else { "" }}."
  )
  var rounds = 0
  loop {
    invariant rounds >= 0 and (rounds > 0 or party.members == old party.members)
    invariant total_health(party) <= total_health(old party)
    decreases total_health(party)

    possible: List<Action> = if rounds == 0 { [:fight, :flee, :sneak] } else { [:fight, :flee] }
    now = Situation { ..party.situation(loot), is_outmatched: is_outmatched(party, monster) }
    followed = first_to_follow(party.orders, now, [], wanted => {
      possible.first_where(each => each == wanted.action)
    })

    (order, action): (Size?, Action) = (followed?.0, followed?.1 else :fight)

    if action is :flee and not party.is_homeward {
      scene.tell("We {if rounds == 0 { "back out" } else { "break and run" }}{by_order(order)}.")
      return if rounds == 0 { :backed_out } else { :routed }
    } else if action is :flee {
      scene.tell("It's between us and home, so we run past it{by_order(order)}.")
    } else if action is :sneak {
      if sneak(party, edit scene, order) { return :slipped_past }
    } else if attack(party, edit monster, edit scene, rounds) {
      return :slain
    }

    strike_back(edit party, monster, edit scene)
    if party.is_beaten() { return :beaten }
    if action is :flee { return :ran_past }
    rounds += 1
  }
}

// Whether finishing the fight is likely to cost the party half of the health that it has left.
fn is_outmatched(party: Party, monster: Monster) -> Bool {
  might = party.members.filter(member => member.is_standing()).sum(member => member.might())
  rounds = (100 * monster.health()).ceil_div(percent_to_hit * might)
  twice_the_damage = (rounds - 1) * (1 + monster.max_damage())
  twice_the_damage >= party.health()
}

fn sneak(party: Party, edit scene: Scene, order: Size?) -> Bool {
  guide = party.expert(:stealth)
  is_unseen = scene.succeeds(if guide is none { 35 } else { 75 })
  scene.tell(
    if not is_unseen {
      "We try to sneak by{by_order(order)}, but it hears us."
    } else if guide is some(member) {
      "{member.hero.title} leads us by it on tiptoe{by_order(order)}."
    } else {
      "We sneak by it{by_order(order)}."
    }
  )

  is_unseen
}

// Returns whether the monster died.
fn attack(party: Party, edit monster: Monster, edit scene: Scene, earlier_rounds: Int) -> Bool {
  claim if result {
    not monster.is_alive(scene.now)
  } else {
    monster.last_kill == old monster.last_kill
  }

  for member in party.members {
    if not (member.is_standing() and scene.succeeds(percent_to_hit)) { continue }
    if monster.wound(member.might(), party.player_name, scene.now) {
      how = if earlier_rounds == 0 {
        "before it can strike"
      } else {
        "after {earlier_rounds + 1} rounds"
      }

      scene.tell("{member.hero.title} kills it {how}.")
      return true
    }
  }

  false
}

fn strike_back(edit party: Party, monster: Monster, edit scene: Scene) {
  claim total_health(party) < total_health(old party)

  standing =
    List.filled_by(party.members.size, at => at).filter(at => party.members[at].is_standing())
  edit target = party.members[standing[scene.dice.below(standing.size)]]
  target.hurt(scene.dice.between(1, monster.max_damage()))
  if not target.is_standing() { scene.tell("{target.hero.title} goes down.") }
}

spec fn total_health(party: Party) -> Int { party.members.sum(member => member.health) }
