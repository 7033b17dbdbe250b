// Forgetting old notices. sweep.tests has the removal of old drafts.
import server/scenarios { day, move_clock, stored_rows, wait }
import ./scenes { codes, post, with_server }

with scenarios

const owners = `{"owners": [{"address": "ann@x.test", "away": {"text": "Away"}}]}`

test "a notice is forgotten after a year" {
  with_server(owners, () => {
    for sender in ["old@y.test", "new@y.test"] {
      expect codes(post(sender, ["ann@x.test"], "To: ann@x.test\n")) == "250"
      move_clock(day * 200)
    }

    wait(day, jumps: 2)
    expect stored_rows("notices") is [row] and row.key.contains("new@y.test")
  })
}
