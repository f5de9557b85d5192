// Phrases that several screens use.
import locale
import ../../share/readings { Db }
import ../../src/entry { BuildingDetails, Stamp }

pub fn whose_and_where(details: BuildingDetails) -> Text {
  [details.client, details.address].filter(part => not part.is_blank()).join(" · ")
}

pub fn byline(stamp: Stamp) -> Text { "{stamp.author.name}, {locale.moment_date(stamp.at)}" }

pub fn pairs(count: Int) -> Text {
  if count == 0 { "no pairs" } else { count.with_noun("pair", "pairs") }
}

pub fn revised(replaced: Db?, loss: Db) -> Text {
  earlier = replaced else return "{loss} dB"
  if earlier == loss { "{loss} dB again" } else { "{earlier} → {loss} dB" }
}
