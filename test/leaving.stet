// On the built server, a manager leaves a league whose picks are cut into thousands of shares, with
// thousands of offers open. Only this shows whether that fits in a request's CPU time.
import exec
import json { Json }
import web
import ./client {
  Clause, Deal, PickId, PickMove, PlayerMove, Team, Trade, found_with_managers, read_teams, sign_up,
  start, team_count,
}

data Desk is Json { manager: Text? }
data Desks is Json { teams: List<Desk> }
data Trades is Json { trades: List<Trade>, next: Text? }

fn propose(manager: web.Client, league: Str, deal: Deal) -> Trade {
  manager.post_json<Trade>("/leagues/{league}/trades", json.encode(deal))
}

fn lands(season: Int, position: Int) -> Clause {
  Clause { season, first: position, last: position }
}

// Each team gives the next 45 shares of each of its picks in these seasons, in a trade for each
// pick.
fn cut_picks(managers: [web.Client], league: Str, seasons: [Int]) {
  for at, manager in managers {
    (from, to) = (at + 1, (at + 1) % team_count + 1)
    for season in seasons {
      for round in 1..=2 {
        pick = PickId { team: from, season, round }
        picks = List.filled_by(45, n => {
          PickMove { pick, from, to, when: [lands(1, n / 3 * 2 + 1), lands(season, n % 3 * 2 + 1)] }
        })

        id = propose(manager, league, Deal { picks }).id
        trade = managers[to - 1].post_json<Trade>("/leagues/{league}/trades/{id}/accept", "null")
        if trade.status != "completed" { panic("a pick wasn't cut") }
      }
    }
  }
}

// Among all the teams, it moves 100 players, and 100 shares of picks with five clauses each.
fn longest_deal(teams: [Team]) -> Deal {
  var deal = Deal {}
  for n in 0..100 {
    (from, to, lap) = (n % team_count + 1, (n + 1) % team_count + 1, n / team_count)
    when = List.filled_by(5, at => lands(at + 1, lap + 2))
    deal.players.push(PlayerMove { player: teams[from - 1].players[lap].id, from, to })
    deal.picks.push(PickMove { pick: PickId { team: from, season: 5, round: 1 }, from, to, when })
  }

  deal
}

fn count_trades(manager: web.Client, league: Str, status: Str) -> Int {
  var count = 0, from = ""
  loop {
    page = manager.get_json<Trades>("/leagues/{league}/trades?status={status}&from={from}")
    count += page.trades.size
    from = page.next else return count
  }
}

fn vacate_team_1(by: web.Client, commissioner: web.Client, league: Str) {
  reply = by.request("/leagues/{league}/teams/1/manager", web.Request { method: "DELETE" })
  desk = commissioner.get_json<Desks>("/leagues/{league}").teams[0]
  if reply.status != 204 or desk.manager is not none { panic("the manager didn't leave") }
}

// The other teams each offer team 1 a pick, with all 92 of the offers that they have left.
fn check_short_offers(commissioner: web.Client, managers: [web.Client], by: web.Client) {
  league = found_with_managers(commissioner, managers)
  cut_picks(managers, league, [2, 3, 4, 5])
  for team in 2..=team_count {
    gift = PickMove { pick: PickId { team, season: 1, round: 2 }, from: team, to: 1, when: [] }
    deal = Deal { picks: [gift] }
    for _ in 0..92 { _ = propose(managers[team - 1], league, deal) }
  }

  vacate_team_1(by, commissioner, league)
  for sender in managers[1..] {
    if count_trades(sender, league, "called_off") != 92 { panic("an offer wasn't called off") }
  }
}

// Every team proposes the longest deal, with all 94 of the offers that it has left.
fn check_long_offers(commissioner: web.Client, managers: [web.Client]) {
  league = found_with_managers(commissioner, managers)
  deal = longest_deal(read_teams(commissioner, league))
  cut_picks(managers, league, [2, 3, 4])
  for manager in managers {
    for _ in 0..94 { _ = propose(manager, league, deal) }
  }

  vacate_team_1(managers[0], commissioner, league)
  if count_trades(managers[1], league, "called_off") != 94 * team_count {
    panic("a long offer wasn't called off")
  }
}

fn main() {
  server = start("7d")
  commissioner = sign_up("ann")
  managers = List.filled_by(team_count, at => sign_up("manager{at + 1}"))
  check_short_offers(commissioner, managers, by: managers[0])
  check_short_offers(commissioner, managers, by: commissioner)
  check_long_offers(commissioner, managers)
  _ = exec.stop(server, :kill, 0s)
}
