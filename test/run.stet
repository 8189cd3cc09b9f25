// Runs the largest league on the built server: a trade among all 30 teams with as many picks as one
// may have, a crash, releases, full lists of bids and their auction, and some short seasons.
import exec
import json { Json }
import settings
import tasks
import unix
import web
import ./client {
  Clause, Deal, League, PickId, PickMove, Player, PlayerMove, Team, Trade, found_league,
  found_with_managers, read_teams, sign_up, start, team_count,
}

data FreeAgents is Json { free_agents: List<Player> }
data Bid is Json { player: Int, salary: Int, seasons: Int }
data BidList is Json { bids: List<Bid> }
data OpenedBid is Json { player: Int, outcome: Text }
data PastBids is Json { bids: List<OpenedBid> }
data Selection is Json { player: Player }
data Signing is Json { team: Int, player: Player }
data Report is Json { draft: List<Selection>, signings: List<Signing> }

fn wait_for_season(api: web.Client, league: Str, season: Int) {
  deadline = Clock.monotonic() + 60s
  while api.get_json<League>("/leagues/{league}").season < season {
    if Clock.monotonic() > deadline { panic("season {season} didn't come in a minute") }
    _ = tasks.sleep(200ms)
  }
}

// Each team sends the next its three best players, and 100 protected picks go the same way.
fn largest_deal(teams: [Team]) -> Deal {
  var deal = Deal {}
  for at, team in teams {
    for player in team.players[..3] {
      deal.players.push(PlayerMove {
        player: player.id,
        from: at + 1,
        to: (at + 1) % team_count + 1,
      })
    }
  }

  for n in 0..100 {
    pick = PickId { team: n % team_count + 1, season: n / team_count + 2, round: 1 }
    when = List.filled_by(pick.season, at => Clause { season: at + 1, first: 5 })
    deal.picks.push(PickMove { pick, from: pick.team, to: pick.team % team_count + 1, when })
  }

  deal
}

// Each team releases three players, and bids for 20 that the others released.
fn check_free_agency(managers: [web.Client], league: Str, teams: [Team]) {
  for at, manager in managers {
    for player in teams[at].players[..3] {
      _ = manager.post_json<Team>("/leagues/{league}/players/{player.id}/release", "null")
    }
  }

  pool = managers[0].get_json<FreeAgents>("/leagues/{league}/free-agents").free_agents
  if pool.size != 3 * team_count { panic("a released player isn't in the pool") }

  for at, manager in managers {
    wanted = pool.filter(player => not teams[at].players.has(player))
    bids = wanted[..20].map(player => Bid { player: player.id, salary: 60_000_000, seasons: 4 })
    body = json.encode(BidList { bids })
    _ = manager.request("/leagues/{league}/bids", web.Request { method: "PUT", body: :json(body) })
    if manager.get_json<BidList>("/leagues/{league}/bids").bids != bids { panic("a bid was lost") }
  }
}

fn check_outcomes(managers: [web.Client], league: Str) {
  signings = managers[0].get_json<Report>("/leagues/{league}/seasons/1").signings
  if signings.size < 20 { panic("a free agent with bids went unsigned") }

  for at, manager in managers {
    bids = manager.get_json<PastBids>("/leagues/{league}/seasons/1/bids").bids
    if bids.size != 20 { panic("a bid has no outcome") }
    for bid in bids {
      is_signed = signings.has(Signing { team: at + 1, player: Player { id: bid.player } })
      if (bid.outcome == "signed") != is_signed { panic("an outcome isn't what the report says") }
    }
  }
}

// A scene can't test this, since it takes an empty variable for one that isn't set.
fn check_empty_join_code() {
  program = settings.program("PROGRAM") else panic("PROGRAM isn't set")
  options = exec.Start {
    env: [exec.Variable { name: "JOIN_CODE", value: "" }],
    overrides: exec.any_environment(),
  }

  if exec.run(program, options, timeout: 30s).status is not :exited(2) {
    panic("an empty JOIN_CODE wasn't refused")
  }
}

fn main() {
  check_empty_join_code()

  var server = start("7d")
  managers = List.filled_by(team_count, at => sign_up("manager{at + 1}"))
  api = managers[0]
  league = found_with_managers(api, managers)
  deal = largest_deal(read_teams(api, league))
  var trade = api.post_json<Trade>("/leagues/{league}/trades", json.encode(deal))
  for manager in managers[1..] {
    if trade.status != "open" { panic("the trade was made before everyone had accepted") }
    trade = manager.post_json<Trade>("/leagues/{league}/trades/{trade.id}/accept", "null")
  }

  // All of the trade is really on the disk.
  _ = exec.stop(server, :kill, 0s)
  server = start("15s")
  teams = read_teams(api, league)
  if not deal.players.all(move => teams[move.to - 1].players.has(Player { id: move.player })) {
    panic("a player didn't move")
  }

  if teams.sum(team => team.owes.size) != 100 { panic("a pick didn't move") }

  check_free_agency(managers, league, teams)

  // That league's auction is a week away, but this one's is in 15 seconds.
  auctioned = found_with_managers(api, managers)
  check_free_agency(managers, auctioned, read_teams(api, auctioned))
  _ = exec.stop(server, :kill, 0s)
  server = start("1s")

  quick = found_league(api)
  wait_for_season(api, quick, 3)
  if api.get_json<Report>("/leagues/{quick}/seasons/2").draft.size != 2 * team_count {
    panic("the draft didn't fill every slot")
  }

  wait_for_season(api, auctioned, 2)
  check_outcomes(managers, auctioned)

  // On Windows, :term is a kill.
  stopped = exec.stop(server, :term, 10s)
  if stopped is not :exited(0) and Process.system() is not :windows {
    panic("the server didn't stop cleanly")
  }
}
