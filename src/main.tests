// Starting the server.
import server/scenarios
import ./configs { ann_and_bob }
import ./scenes { refusal_to_start }

with scenarios

fn with_away(fields: Str) -> Text {
  `{"owners": [{"address": "a@x.test", "away": {"text": "", ` + fields + "}}]}"
}

test "a bad config stops the server, which says why" {
  (text, reason) = each(
    (`{"owners": [], "aliases": {"a@x.test": "b@x.test"}}`, "leads to no owner"),
    (`{"owners": [], "alias": {}}`, "alias"),
    (`{"owners": [{"address": "a@x.test", "quota_bytes": -1}]}`, "quota_bytes"),
    (with_away(`"quiet_days": 0`), "quiet_days"),
    (with_away(`"subject": "a\nBcc: b"`), "must be one line"),
    (with_away(`"from": "2027-02-01T00:00:00Z", "until": "2027-01-01T00:00:00Z"`), "is away until"),
  )
  expect refusal_to_start(text).contains(reason)
}

test "a message limit of 0 stops the server" {
  expect refusal_to_start(ann_and_bob, ["--max-message-bytes", "0"]).contains("--max-message-bytes")
}
