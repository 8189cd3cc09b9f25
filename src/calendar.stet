// When seasons are played.
import settings

pub data Calendar { season_length: Duration }

const week = 168h

// A season a week, unless SEASON_LENGTH says otherwise, as for a demonstration.
pub fn from_settings() -> Calendar {
  season_length = settings.duration("SEASON_LENGTH") else week
  if not 1s <= season_length <= week * 52 {
    fail settings.invalid("SEASON_LENGTH", "it has to be from a second to 52 weeks")
  }

  Calendar { season_length }
}

// The first of the league's usual times that's after `now`. Weeks that the server missed are
// skipped, since nobody could deal in them.
pub fn Calendar.next_after(self, due: Moment, now: Moment) -> Moment {
  require due <= now

  due + @season_length * ((now - due).ms() / @season_length.ms() + 1)
}
