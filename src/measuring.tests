// How a mailbox's size is found for its quota.
import tasks
import server/scenarios { main_host, read_file, remove_file, set_disk_fault, wait, write_file }
import ./configs { ann_and_bob, ann_bob_and_kim, config_of }
import ./scenes { inbox, letter, mail, make_folder, make_link, post_to_kim, with_server }

with scenarios

// Mails Bob a letter that takes `size` bytes in his mailbox, with 160 of trace headers.
fn mail_to_bob(size: Int) -> Text {
  mail(letter(body: "x".repeat(size - 160 - letter(body: "").size)), ["bob@x.test"])
}

// ## What counts

test "mail that was read or filed counts, and a reader's other files don't" {
  with_server(ann_bob_and_kim, () => {
    write_file("mail/kim@x.test/cur/1.a.b:2,S", "x".repeat(100))
    write_file("mail/kim@x.test/.Sent/cur/2.a.b,S=200:2,S", "x".repeat(200))
    for name in ["index", ".flags", "tmp/3.a.b"] { write_file("mail/kim@x.test/{name}", letter()) }
    expect post_to_kim(701) == "452"
    expect post_to_kim(700) == "250"
  })
}

test "the size in a file's name is trusted, whether it's too large or too small" {
  with_server(ann_and_bob, () => {
    write_file("mail/bob@x.test/cur/1.a.b,S=500:2,S", "")
    write_file("mail/bob@x.test/cur/2.a.b,S=100:2,S", "x".repeat(900))
    expect mail_to_bob(401) == "452"
    expect mail_to_bob(400) == "250" and inbox("bob") is [stored] and stored.size == 400
  })
}

test "a subfolder that links to someone else's mail neither counts nor stops the mail" {
  with_server(ann_bob_and_kim, () => {
    write_file("mail/ann@x.test/.Team/cur/1.a.b", "x".repeat(900))
    write_file("mail/kim@x.test/.Team/index", "")
    make_link("mail/kim@x.test/.Team/cur", "../../ann@x.test/.Team/cur")
    expect post_to_kim(1_000) == "250"
  })
}

type Thing = file | empty_folder | link_to_file | link_to_folder | broken_link | link_to_mailbox

fn Thing.put(self, path: Path) {
  match self {
    :file => write_file(path.display(), "x".repeat(50))
    :empty_folder => make_folder(path)
    :link_to_file => make_link(path, "/here/other/cur/1.a.b")
    :link_to_folder => make_link(path, "/here/other/cur")
    :broken_link => make_link(path, "/here/gone")
    :link_to_mailbox => make_link(path, "/here/box")
  }
}

test "whatever is put wherever in a mailbox, only the files in new/ and cur/ count" {
  (place, is_for_mail): (Path, Bool) = each(
    ("box/notes", false),
    ("box/.Notes", false),
    ("box/.Team/new", false),
    ("box/.Team/cur", false),
    ("box/.Team/tmp/2.a.b", false),
    ("box/new/2.a.b", true),
    ("box/cur/2.a.b", true),
    ("box/.Sent/cur/2.a.b", true),
  )
  thing = each(Thing.all)
  empty_files = each(0, 10)  // Many files are looked up in another way than a few.
  with_server(config_of([]), () => {
    for path in [
      "box/new/1.a.b", "box/cur/1.a.b", "box/.Sent/cur/1.a.b", "box/.Team/tmp/1.a.b",
      "other/cur/1.a.b",
    ] {
      write_file(path, "x".repeat(100))
    }

    for i in 0..empty_files {
      for part in ["new", "cur", ".Sent/cur"] { write_file("box/{part}/empty{i}", "") }
    }

    thing.put(place)
    expect main_host().run_function(() => used_bytes("box", Ticket("box")))
      == if is_for_mail and thing is :file { 350 } else { 300 }
  })
}

// ## A reader who is busy meanwhile

// Makes a delivery, and moves a file of this owner's while the server waits for the disk at `slow`.
// A scene can stall only a lookup by path, so `slow` has to be in a part with few files. See
// `max_lookups_by_path`.
fn during_move(name: Str, slow: Str, from: Str, to: Str, deliver: concurrent fn() -> Text) -> Text {
  mailbox = "mail/{name}@x.test"
  set_disk_fault(:stalled("{mailbox}/{slow}"))
  (reply, _) = tasks.all(
    () => deliver(),
    () => {
      wait(1s)
      contents = read_file("{mailbox}/{from}") else panic("the test wrote it")
      remove_file("{mailbox}/{from}")
      write_file("{mailbox}/{to}", contents)
      set_disk_fault(:ok)
    },
  )
  reply
}

test "a message that's taken out of the trash during a delivery still counts" {
  with_server(ann_bob_and_kim, () => {
    write_file("mail/kim@x.test/.Sent/cur/1.a.b:2,S", "")
    write_file("mail/kim@x.test/.Trash/cur/2.a.b:2,S", "x".repeat(900))
    (slow, from, to) = (".Sent/cur/1.a.b:2,S", ".Trash/cur/2.a.b:2,S", "cur/2.a.b:2,S")
    expect during_move("kim", slow, from, to, () => post_to_kim(900)) == "452"
  })
}

test "wherever and whenever a reader moves a message, it counts exactly once" {
  folders = ["new", "cur", ".Sent/cur", ".Trash/cur"]
  (slow, from, to) = (each(folders), each(folders), each(folders))
  (size, reply) = each((400, "250"), (401, "452"))
  with_server(ann_bob_and_kim, () => {
    for folder in folders { write_file("mail/kim@x.test/{folder}/1.a.b", "") }
    write_file("mail/kim@x.test/{from}/2.a.b", "x".repeat(600))
    expect during_move(
      "kim",
      "{slow}/1.a.b",
      "{from}/2.a.b",
      "{to}/2.a.b:2,S",
      () => post_to_kim(size),
    ) == reply
  })
}

test "a message that's moved between two parts whose sizes are remembered counts exactly once" {
  (from, to) = each((".Trash/cur", "cur"), ("cur", ".Trash/cur"))
  (size, reply) = each((400, "250"), (401, "452"))
  with_server(ann_and_bob, () => {
    for i in 0..10 {
      write_file("mail/bob@x.test/{from}/{i}.a.b", "x".repeat(30))
      write_file("mail/bob@x.test/{to}/1{i}.a.b", "x".repeat(30))
    }

    slow = ".Sent/cur/20.a.b"
    write_file("mail/bob@x.test/{slow}", "")
    expect during_move("bob", slow, "{from}/0.a.b", "{to}/0.a.b", () => mail_to_bob(size)) == reply
  })
}

test "a mailbox that never stops changing is taken at its largest" {
  (size, expected) = each((400, "250"), (401, "452"))
  with_server(ann_bob_and_kim, () => {
    // Each measuring stops at both of these, and then finds the third file at a new size.
    stops = ["mail/kim@x.test/cur/1.a.b", "mail/kim@x.test/cur/2.a.b"]
    for path in stops { write_file(path, "") }
    write_file("mail/kim@x.test/cur/3.a.b", "")
    set_disk_fault(:stalled(stops[0]))
    (reply, _) = tasks.all(
      () => post_to_kim(size),
      () => {
        for used in [100, 600, 200, 300] {
          wait(1s)
          write_file("mail/kim@x.test/cur/3.a.b", "x".repeat(used))
          set_disk_fault(:stalled(stops[1]))
          wait(1s)
          set_disk_fault(:stalled(stops[0]), optional: true)
        }
      },
    )
    expect reply == expected
  })
}

// ## Sharing the sizes

// Gives Kim 500 bytes, in enough files that their sizes are shared.
fn write_many_for_kim() {
  for i in 0..10 {
    write_file("mail/kim@x.test/cur/{i}.a.b", "x".repeat(20))
    write_file("mail/kim@x.test/.Sent/cur/{i}.a.b", "x".repeat(30))
  }
}

// Each change leaves 100 bytes more or less, while the first message is being written.
test "a message that waits behind another sees what a reader has done" {
  (change, room) = each(("add", 200), ("replace", 200), ("remove", 400), ("rewrite", 200))
  (excess, expected) = each((0, "250"), (1, "452"))
  with_server(ann_bob_and_kim, () => {
    write_many_for_kim()
    set_disk_fault(:slow(1s))
    (first, second, _) = tasks.all(
      () => post_to_kim(200),
      () => {
        wait(if change == "rewrite" { 2500ms } else { 500ms })  // A rewrite has to come first.
        post_to_kim(room + excess, "other")
      },
      () => {
        wait(1500ms)
        cur = "mail/kim@x.test/cur"
        match change {
          "add" => write_file("{cur}/10.a.b", "x".repeat(100))
          "replace" => {
            remove_file("{cur}/0.a.b")
            write_file("{cur}/0.a.b:2,S", "x".repeat(120))
          }
          "remove" => {
            for i in 0..5 { remove_file("{cur}/{i}.a.b") }
          }
          else => write_file("{cur}/0.a.b", "x".repeat(120))
        }
      },
    )
    expect first == "250" and second == expected
  })
}

test "messages that share the sizes of a mailbox's files can't share its free space" {
  with_server(ann_bob_and_kim, () => {
    write_many_for_kim()
    replies = simulate(only: [], () => tasks.map_index(4, i => post_to_kim(250, "gateway-{i}")))
    expect replies.sorted() == ["250", "250", "452", "452"]
  })
}

fn lookups() -> Int { Fs.stat_path.calls.size + FileInfo.stat.calls.size }

// Work takes no time in a scene, so this counts what makes a large mailbox slow.
fn lookups_for(messages: Int, files: Int, folder: Str, ending: Str) -> Int {
  var count = 0
  with_server(ann_bob_and_kim, () => {
    for i in 0..files { write_file("mail/kim@x.test/{folder}/{i}.a.b{ending}", "") }
    wait(1s)
    set_disk_fault(:slow(1s))
    before = lookups()
    expect tasks.map_index(messages, i => post_to_kim(160, "gateway-{i}")).all(it => it == "250")
    count = lookups() - before
  })

  count
}

test "a file is looked up once for a message, twice for a crowd, and never if its name has its size" {
  (messages, ending, least, most) = each((1, ":2,S", 1, 1), (6, ":2,S", 1, 2), (6, ",S=0", 0, 0))
  folder = each("new", "cur", ".Sent/cur")
  added = lookups_for(messages, 110, folder, ending) - lookups_for(messages, 10, folder, ending)
  expect 100 * least <= added <= 100 * most
}
