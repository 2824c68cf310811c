// The routes for what a player keeps from one expedition to the next.
import json { Json }
import server/http { SignedIn }
import server/verbs { Verbs }
import ./heroes { Hero, Knack, Member }

pub fn add_routes(edit router: http.Router<Text>) { router.read("GET /adventurers", list) }

data AdventurerView is Json {
  adventurer: Hero,
  calling: Text,
  knack: Knack?,
  level: Int,
  health: Int,
  might: Int,
  bag: Int,
}

data Company is Json { adventurers: List<AdventurerView> }

fn list(_: SignedIn<Text>) -> Company {
  adventurers = Hero.all.map(hero => {
    member = Member(hero, 1)
    AdventurerView {
      adventurer: hero,
      calling: hero.calling,
      knack: hero.knack,
      level: member.level,
      health: member.full_health(),
      might: member.might(),
      bag: hero.bag,
    }
  })

  Company { adventurers }
}
