import json
import zoom { Saved, Search }

// A search's JSON, with only the fields that the version before seals and the limit on halvings
// wrote.
pub fn older_json(search: Search) -> Text {
  json.encode(Saved { ..search.stand_in(), seal: none, depth: none })
}

// A search that has had no trials, made to go as deep as searches did before there was a limit.
pub fn without_limit(search: Search) -> Search {
  Search.from_stand_in(Saved { ..search.stand_in(), depth: :unlimited })
    else panic("a new search should be read")
}
