// Ids that depend only on what they identify, so that saving a thing twice gives one row.
import codec
import json
import sha256

pub fn of(parts: [Text]) -> Text { codec.hex(sha256.sha256(json.encode(parts))[..16]) }

expect of(["ab", "c"]) != of(["a", "bc"])
