// When seasons are played.
import settings

const week = 168h

pub type SeasonLength = Duration where 1s <= it <= week * 52

pub data Calendar { season_length: SeasonLength }

// A season a week, unless SEASON_LENGTH says otherwise, as for a demonstration.
pub fn from_settings() -> Calendar {
  season_length = SeasonLength.of(settings.duration("SEASON_LENGTH") else week)
    else fail settings.invalid("SEASON_LENGTH", "it has to be from a second to 52 weeks")
  Calendar { season_length }
}

// Moments have an end, so claims about a later one have to stop somewhere.
const year_10000 = Moment.from_seconds(253_402_300_800)

// The first of the league's usual times that's at least half a season after `now`. Weeks that the
// server missed, or missed most of, are skipped, since nobody could deal in them.
pub fn Calendar.next_after(self, due: Moment, now: Moment) -> Moment {
  require due <= now
  spec length = @season_length.micros()

  // There's half a season to deal, and there wouldn't be if it came a season sooner.
  claim if now < year_10000 { length <= 2 * (result - now).micros() < 3 * length }
  claim if now < year_10000 { (result - due).micros() % length == 0 }

  half_a_season = @season_length - @season_length / 2  // rounded up
  due + (now - due + half_a_season).round_up(@season_length)
}
