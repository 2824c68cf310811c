// The stored data, and the rules that every change to it has to follow.
import server/saved_state { Tx }
import server/store
import ./chart { Chart }
import ./dungeon { Dungeon }
import ./expeditions { Expedition, Outing }
import ./grid { Floor }

pub const warden_role = 1

// A key that's a text, or begins with one, begins with a player's id.
pub data State {
  dungeon: Dungeon = Dungeon {},
  expeditions: store.Table<(Text, Text), Expedition> = store.Table(),
  outings: store.Table<Text, Outing> = store.Table(),
  charts: store.Table<Text, Chart> = store.Table(),  // as the player's last party left it
}

pub State is store.Tables

pub const database = saved_state.Database<State>.new()

// Makes a new dungeon, whose first floor is open.
pub fn State.found(edit self, seed: Int, now: Moment) {
  @dungeon.pitch_camp(seed)
  @open_floor(1, now)
}

pub fn State.open_floor(edit self, floor: Floor, now: Moment) { @dungeon.open_floor(floor, now) }

pub State is saved_state.Stored {
  keeps_members = true

  fn rules(before: State, after: State, edit tx: Tx) {
    // A new table won't compile until it's listed here.
    State { dungeon, expeditions, outings, charts: _ } = after

    opened_by_warden = dungeon.floors.all_changes(before.dungeon.floors, (floor, was, _) => {
      was is none and (floor == 1 or tx.role >= warden_role)
    })

    tx.guard_rule("only the warden opens a deeper floor, and it stays open", opened_by_warden)

    sent_by_player = outings.all_changes(
      before.outings,
      (player, was, _) => was is not none or player == tx.user_id,
    )
      and expeditions.all_changes(
        before.expeditions,
        ((player, _), was, _) => was is not none or player == tx.user_id,
      )
    tx.guard_rule("only its player sends a party down", sent_by_player)
  }
}
