// Names for invented players and teams.
import random { Rng }

const given_names = words(
  "Abel Amari Anton Bao Bram Caius Cruz Dario Dex Eamon Elio Emeka Femi Finn Gil Goran Hugo Idris",
  "Ike Ivo Jalen Joss Kai Kofi Lars Leon Malik Milo Nico Noor Odell Otis Pax Quincy Rafa Remy Rui",
  "Sami Silas Tariq Teo Tobias Umar Vik Wade Xavi Yuto Zeke",
)

const family_names = words(
  "Abara Ashgrove Bellweather Brandvold Calloway Castellan Dunmore Eastlake Ferreira Fontaine",
  "Galloway Hallorhan Ibarra Jessop Kalu Kestrel Lindqvist Loomis Marchetti Mbeki Nakagawa Northcott",
  "Okoro Pemberton Petrovic Quill Rasmussen Redfern Sandoval Stroud Tanaka Thackeray Underhill Vance",
)

const towns = words(
  "Alderport Brinewick Cinderfall Dovetail Emberton Foxhollow Gullhaven Harrowgate Ironvale Juniper",
  "Kettleby Larkspur Millrace Northlight Oxbow Pinecrest Quarrytown Rookridge Saltmarsh Thistledown",
  "Umberfield Vesper Windlass Yarrow Zenith Ashlar Bramble Copperline Driftwood Evergreen",
)

const mascots = words(
  "Anchors Badgers Comets Dynamos Egrets Foundry Gales Herons Ibexes Jackdaws Kilns Lanterns Medians",
  "Narwhals Outliers Pilots Quasars Ravens Sentinels Tides Urchins Voyagers Wardens Yaks Zephyrs",
  "Actuaries Bisons Cyclones Drifters Embers",
)

fn words(first: Str, second: Str, third: Str) -> List<Text> {
  "{first} {second} {third}".words().map(word => copy word)
}

pub fn player(edit rng: Rng) -> Text {
  "{given_names[rng.below(given_names.size)]} {family_names[rng.below(family_names.size)]}"
}

// No two of them share a town or a mascot.
pub fn teams(edit rng: Rng, count: Size) -> List<Text> {
  require count <= towns.size and count <= mascots.size

  (homes, nicknames) = (rng.sample(towns, count), rng.sample(mascots, count))
  List.filled_by(count, at => "{homes[at]} {nicknames[at]}")
}
