// Phrases that several screens use.
import ../../src/entry { BuildingDetails }

pub fn whose_and_where(details: BuildingDetails) -> Text {
  [details.client, details.address].filter(part => not part.is_blank()).join(" · ")
}
