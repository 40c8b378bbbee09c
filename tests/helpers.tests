import json
import zoom { Saved, Search }

// A search's JSON, with only the fields that the version before seals wrote.
pub fn older_json(search: Search) -> Text { json.encode(Saved { ..search.stand_in(), seal: none }) }
