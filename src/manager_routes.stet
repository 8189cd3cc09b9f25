// Inviting managers, and their coming and going.
import codec
import error
import json { Json }
import sha256
import server/http { Created, Reply, Request, Response, SignedIn }
import server/verbs { Verbs }
import ./access
import ./picks { TeamId }
import ./repeats
import ./state { database }

pub fn add_routes(edit router: http.Router<Text>) {
  router.write("POST /leagues/:league_id/teams/:team/invitation", invite)
  router.write("POST /invitations/accept", accept)

  // Calling off all the offers that a league can hold takes about 0.3 s. It has to work on a slow
  // machine too, since the caller can't ask for less.
  router.with(http.Options { cpu: 5s }, group => {
    group.write("DELETE /leagues/:league_id/teams/:team/manager", vacate)
  })
}

data Invitation is Json { code: Text }

fn hash_of(code: Str) -> Text { codec.hex(sha256.sha256(code)) }

// The code replaces any earlier one for that team.
fn invite(caller: SignedIn<Text>, request: Request, league_id: Str, team: TeamId) -> Response {
  database.write(request, caller, (state, tx) => {
    seat = access.seat(state, tx.user_id, league_id)
    seat.require_commissioner()
    if error.found(seat.league.teams.get(team)).manager() is not none {
      fail error.conflict("team {team} already has a manager", code: "team_taken")
    }

    code = codec.hex(Random.bytes(16))
    _ = state.leagues.update(league_id, league => league.set_desk(team, :invited(hash_of(code))))
    tx.mark_response_secret()
    Created(Invitation { code }).respond()
  })
}

data Joined is Json { league_id: Text, team: TeamId }

fn accept(caller: SignedIn<Text>, request: Request, invitation: Invitation) -> Response {
  hash = hash_of(invitation.code)
  response = database.write(request, caller, (state, tx) => {
    (league_id, league) = error.found(state.leagues.find(it => it.invitation, hash))
    if not access.has_commissioner(league, tx.members) { fail error.not_found() }
    if league.team_of(tx.user_id) is some(theirs) {
      fail error.conflict("you already manage team {theirs}", code: "already_managing")
    }

    team = league.teams.keys().first_where(id => league.teams.get(id)?.desk == :invited(hash))
      else panic("the index has this league under that invitation")
    _ = state.leagues.update(league_id, it => it.set_desk(team, :managed(tx.user_id)))
    http.json_of(200, Joined { league_id, team })
  })

  repeats.checked(response, (state, stored) => {
    joined = repeats.first_reply<Joined>(stored)
    access.seat(state, caller.id, joined.league_id).require_manages(joined.team)
  })
}

// This also withdraws an invitation.
fn vacate(caller: SignedIn<Text>, request: Request, league_id: Str, team: TeamId) -> Response {
  database.write(request, caller, (state, tx) => {
    seat = access.seat(state, tx.user_id, league_id)
    seat.require_may_vacate(team)
    _ = error.found(seat.league.teams.get(team))
    state.vacate(league_id, team)
    http.empty(204)
  })
}
