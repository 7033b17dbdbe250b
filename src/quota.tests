// Which messages fit in a quota. measuring.tests has how a mailbox's size is found.
import tasks
import server/scenarios { remove_file, write_file }
import ./configs { ann_bob_and_kim }
import ./scenes { codes, inbox, letter, paths_in, post, post_to_kim, with_server }

with scenarios

test "a mailbox can be filled to the last byte, and no further" {
  with_server(ann_bob_and_kim, () => {
    expect post_to_kim(1_001) == "552"
    expect post_to_kim(600) == "250"
    expect post_to_kim(401) == "452"
    expect post_to_kim(400) == "250"
    expect inbox("kim").sum(message => message.size) == 1_000
  })
}

test "a full mailbox doesn't stop the others, and takes mail again once there's room" {
  with_server(ann_bob_and_kim, () => {
    expect post_to_kim(1_000) == "250"
    expect post("", ["ann@x.test", "kim@x.test", "bob@x.test", "kim+a@x.test"], letter()).lines()
      == [
        "250 2.0.0 <ann@x.test> Delivered",
        "452 4.2.2 <kim@x.test> Mailbox is full",
        "250 2.0.0 <bob@x.test> Delivered",
        "452 4.2.2 <kim+a@x.test> Mailbox is full",
      ]
    expect inbox("ann").size == 1 and inbox("bob").size == 1 and inbox("kim").size == 1

    for path in paths_in("mail/kim@x.test/new") { remove_file(path) }
    expect post_to_kim(1_000) == "250"
  })
}

test "each owner's reply follows their own mailbox, wherever they are in the envelope" {
  mixed = `
    {"owners": [
      {"address": "tiny@x.test", "quota_bytes": 10},
      {"address": "full@x.test", "quota_bytes": 1000},
      {"address": "roomy@x.test", "quota_bytes": 2000},
      {"address": "broken@x.test"}
    ]}
    `
  with_server(mixed, () => {
    for name in ["full", "roomy"] { write_file("mail/{name}@x.test/cur/1.a.b", "x".repeat(900)) }
    write_file("mail/broken@x.test", "not a folder")

    var order: List<(Str, Str)> = [
      ("tiny@x.test", "552"),
      ("full@x.test", "452"),
      ("roomy@x.test", "250"),
      ("broken@x.test", "451"),
    ]
    for _ in 0..4 {
      expect codes(post("", order.map(it => it.0), letter())) == order.map(it => it.1).join(" ")
      order.push(order.remove(0))
    }

    expect ["tiny", "full", "roomy", "broken"].map(name => inbox(name).size) == [0, 0, 4, 0]
  })
}

test "two addresses of one owner are charged once" {
  with_server(ann_bob_and_kim, () => {
    message = "x".repeat(849) + "\n"  // With its trace headers, that's Kim's whole quota.
    expect codes(post("", ["kim@x.test", "kim+a@x.test"], message)) == "250 250"
  })
}

test "messages that arrive at once can't share the same free space" {
  with_server(ann_bob_and_kim, () => {
    replies = simulate(only: [], () => tasks.map_index(4, i => post_to_kim(400, "gateway-{i}")))
    expect replies.sorted() == ["250", "250", "452", "452"]
    expect inbox("kim").size == 2
  })
}

test "whatever fails, retries don't take a mailbox over its quota" {
  with_server(ann_bob_and_kim, () => {
    simulate(() => { _ = tasks.map_index(2, i => post_to_kim(600, "gateway-{i}")) })
    _ = post_to_kim(600)
    expect inbox("kim").size == 1
  })
}
