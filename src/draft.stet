// Draws the draft order, and has each slot's owner choose a newcomer.
import json { Json }
import random { Rng }
import ./conditions { Lead, Landings, Position, horizon, max_teams }
import ./league { PickId, Round, all_settled, all_whole, rounds }
import ./picks { Pick, TeamId }
import ./players { Player, PlayerId, by_worth, copies, min_salary }

const lottery_draws = 4

// The first `lottery_teams` of `worst_first` missed the playoffs, and draw for the top four. The
// best of them has one ticket, the next two, and so on. Everyone else keeps their order.
pub fn draw_order(worst_first: [TeamId], lottery_teams: Size, edit rng: Rng) -> List<TeamId> {
  require lottery_teams <= worst_first.size
  claim is_permutation(result, worst_first)

  var order = copy worst_first
  var tickets = List.filled_by(lottery_teams, at => F64(lottery_teams - at))
  for position in 0..min(lottery_draws, lottery_teams) {
    drawn = rng.weighted(tickets) else panic("each team that's left has a ticket")
    _ = tickets.remove(drawn)
    winner = order.remove(position + drawn)
    order.insert(position, winner)
  }

  order
}

// The prospects that a team wants, in order.
pub type Board = List<PlayerId>

pub data Slot is Json { pick: PickId, position: Position, owner: TeamId }

// The slot goes to its owner and no other team has a right to it, whatever is supposed about the
// earlier drafts.
pub spec fn Slot.has_one_owner(self, picks: Map<PickId, Pick>) -> Bool {
  picks.get(@pick) is some(pick)
    and (every landings: Landings, team: TeamId {
      if pick.can_happen(landings) and landings[0] == @position {
        pick.goes_to(team, landings) == (team == @owner)
      }
    })
}

// One round's slots, in order.
pub fn slots(picks: Map<PickId, Pick>, season: Int, round: Round, order: [TeamId]) -> List<Slot> {
  require order.size <= max_teams
  claim result.size == order.size
  claim every at, slot in result {
    slot.position == at + 1 and slot.pick == PickId { team: order[at], season, round }
  }

  claim every id: PickId {
    result.count(slot => slot.pick == id)
      == if id.season == season and id.round == round { order.count_of(id.team) } else { 0 }
  }

  claim if all_whole(picks, order.size) and all_settled(picks, season) {
    every slot in result { slot.has_one_owner(picks) }
  }

  List.filled_by(order.size, at => {
    id = PickId { team: order[at], season, round }
    pick = picks.get(id) else panic("every team has a pick in each round")
    Slot { pick: id, position: at + 1, owner: pick.owner_at(at + 1) }
  })
}

// Both rounds use the same order.
pub fn all_slots(picks: Map<PickId, Pick>, season: Int, order: [TeamId]) -> List<Slot> {
  require order.size <= max_teams
  claim result.size == rounds * order.size
  claim every at, team in order {
    (first, second) = (result[at], result[order.size + at])
    first.position == at + 1
      and second.position == at + 1
      and first.pick == PickId { team, season, round: 1 }
      and second.pick == PickId { team, season, round: 2 }
  }

  claim every id: PickId {
    result.count(slot => slot.pick == id)
      == if id.season == season { order.count_of(id.team) } else { 0 }
  }

  claim if all_whole(picks, order.size) and all_settled(picks, season) {
    every slot in result { slot.has_one_owner(picks) }
  }

  slots(picks, season, 1, order) + slots(picks, season, 2, order)
}

pub data Selection is Json { slot: Slot, player: Player }

pub spec fn times_chosen(selections: [Selection], id: PlayerId) -> Int {
  selections.count(selection => selection.player.id == id)
}

// Each slot's owner takes the first prospect left on its board, or else the one who's worth most.
pub fn choose(slots: [Slot], prospects: [Player], boards: Map<TeamId, Board>) -> List<Selection> {
  require slots.size <= prospects.size
  claim result.size == slots.size
    and (every at, selection in result { selection.slot == slots[at] })
  claim every id: PickId {
    result.count(selection => selection.slot.pick == id) == slots.count(slot => slot.pick == id)
  }

  claim every id: PlayerId { times_chosen(result, id) <= copies(prospects, id) }

  var left = by_worth(prospects), selections = List<Selection>()
  for slot in slots {
    invariant every id: PlayerId {
      times_chosen(selections, id) + copies(left, id) == copies(prospects, id)
    }

    board = boards.get(slot.owner) else []
    wanted = board.filter_map(id => left.find_where(player => player.id == id)).first()
    prospect = left.remove(wanted else 0)
    selections.push(Selection { slot, player: signed(prospect, slot) })
  }

  selections
}

// A first-round pick is worth having for its four cheap years as well as for the player.
fn signed(prospect: Player, slot: Slot) -> Player {
  if slot.pick.round > 1 {
    return Player { ..prospect, salary: min_salary, seasons_left: 2 }
  }

  Player { ..prospect, salary: 8_000_000 - (slot.position - 1) * 200_000, seasons_left: 4 }
}
