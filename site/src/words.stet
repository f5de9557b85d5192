// Phrases that several screens use.
import locale
import ../../share/readings { Band, Db }
import ../../src/entry { BuildingDetails, Stamp }
import ../../src/register { Design }

pub const sample_notice = "This is a sample building, whose history is made up."

pub fn whose_and_where(details: BuildingDetails) -> Text {
  [details.client, details.address].filter(part => not part.is_blank()).join(" · ")
}

pub fn byline(stamp: Stamp) -> Text { "{stamp.author.name}, {locale.moment_date(stamp.at)}" }

pub fn pairs(count: Int) -> Text {
  if count == 0 { "no pairs" } else { count.with_noun("pair", "pairs") }
}

pub fn revised(replaced: Db?, loss: Db) -> Text {
  earlier = replaced else return "{loss} dB"
  if earlier == loss { "{loss} dB again" } else { "{earlier} → {loss} dB" }
}

pub fn bands(chosen: [Band]) -> Text { chosen.map(band => "{band.label}").join(", ") }

// The point whose figures a design uses.
pub fn point_of(design: Design) -> Text {
  past = design.past else return locale.moment_date(design.recorded.at)
  if past.day is some(day) { locale.date(day.date) } else { "entry {past.entry}" }
}

// A withdrawn design's name may have been taken by another, so it never goes unlabelled.
pub fn design_name(design: Design) -> Text {
  "“{design.details.name}”" + if design.withdrawal is none { "" } else { " (withdrawn)" }
}
