// Draws the draft order, and has each slot's owner choose a newcomer.
import json { Json }
import random { Rng }
import ./conditions { Position, horizon, max_teams }
import ./league { PickId, Round, rounds }
import ./picks { Pick, TeamId }
import ./players { Player, PlayerId, by_worth, min_salary }

const lottery_draws = 4

// The first `lottery_teams` of `worst_first` missed the playoffs, and draw for the top four. The
// best of them has one ticket, the next two, and so on. Everyone else keeps their order.
pub fn draw_order(worst_first: [TeamId], lottery_teams: Size, edit rng: Rng) -> List<TeamId> {
  require lottery_teams <= worst_first.size
  claim is_permutation(result, worst_first)

  var order = copy worst_first
  var tickets = List.filled_by(lottery_teams, at => F64(lottery_teams - at))
  for position in 0..min(lottery_draws, lottery_teams) {
    drawn = rng.weighted(tickets) else panic("each team that's left has a ticket")
    _ = tickets.remove(drawn)
    winner = order.remove(position + drawn)
    order.insert(position, winner)
  }

  order
}

// The prospects that a team wants, in order.
pub type Board = List<PlayerId>

pub data Slot is Json { pick: PickId, position: Position, owner: TeamId }

// The slot goes to its owner, and no other team has a right to it.
pub spec fn Slot.has_one_owner(self, picks: Map<PickId, Pick>) -> Bool {
  picks.get(@pick) is some(pick)
    and (every team: TeamId { pick.goes_to(team, [@position; horizon]) == (team == @owner) })
}

// One round's slots, in order.
pub fn slots(picks: Map<PickId, Pick>, season: Int, round: Round, order: [TeamId]) -> List<Slot> {
  require order.size <= max_teams
  claim result.size == order.size
  claim every at, slot in result {
    slot.position == at + 1 and slot.pick == PickId { team: order[at], season, round }
  }

  claim if every _, pick in picks { pick.is_whole() and pick.team_count == order.size } {
    every slot in result { slot.has_one_owner(picks) }
  }

  List.filled_by(order.size, at => {
    id = PickId { team: order[at], season, round }
    pick = picks.get(id) else panic("every team has a pick in each round")
    Slot { pick: id, position: at + 1, owner: pick.owner_at(at + 1) }
  })
}

pub data Selection is Json { slot: Slot, player: Player }

// Each slot's owner takes the first prospect left on its board, or else the one who's worth most.
pub fn choose(slots: [Slot], prospects: [Player], boards: Map<TeamId, Board>) -> List<Selection> {
  require slots.size <= prospects.size
  claim result.size == slots.size
    and (every at, selection in result { selection.slot == slots[at] })

  var left = by_worth(prospects), selections = List<Selection>()
  for slot in slots {
    board = boards.get(slot.owner) else []
    wanted = board.filter_map(id => left.find_where(player => player.id == id)).first()
    prospect = left.remove(wanted else 0)
    selections.push(Selection { slot, player: signed(prospect, slot) })
  }

  selections
}

// A first-round pick is worth having for its four cheap years as well as for the player.
fn signed(prospect: Player, slot: Slot) -> Player {
  if slot.pick.round > 1 {
    return Player { ..prospect, salary: min_salary, seasons_left: 2 }
  }

  Player { ..prospect, salary: 8_000_000 - (slot.position - 1) * 200_000, seasons_left: 4 }
}
