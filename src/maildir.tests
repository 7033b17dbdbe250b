import server/scenarios { main_host, write_file }
import ./configs { config_of }
import ./scenes { make_folder, make_link, with_server }

with scenarios

type Thing = file | empty_folder | link_to_file | link_to_folder | broken_link | link_to_mailbox

fn Thing.put(self, path: Path) {
  match self {
    :file => write_file(path.display(), "x".repeat(50))
    :empty_folder => make_folder(path)
    :link_to_file => make_link(path, "/here/other/cur/1.a.b")
    :link_to_folder => make_link(path, "/here/other/cur")
    :broken_link => make_link(path, "/here/gone")
    :link_to_mailbox => make_link(path, "/here/box")
  }
}

test "whatever is put wherever in a mailbox, only the files in new/ and cur/ count" {
  (place, is_for_mail): (Path, Bool) = each(
    ("box/notes", false),
    ("box/.Notes", false),
    ("box/.Team/new", false),
    ("box/.Team/cur", false),
    ("box/.Team/tmp/2.a.b", false),
    ("box/new/2.a.b", true),
    ("box/cur/2.a.b", true),
    ("box/.Sent/cur/2.a.b", true),
  )
  thing = each(Thing.all)
  empty_files = each(0, 10)  // Many files are looked up in another way than a few.
  with_server(config_of([]), () => {
    for path in [
      "box/new/1.a.b", "box/cur/1.a.b", "box/.Sent/cur/1.a.b", "box/.Team/tmp/1.a.b",
      "other/cur/1.a.b",
    ] {
      write_file(path, "x".repeat(100))
    }

    for i in 0..empty_files {
      for part in ["new", "cur", ".Sent/cur"] { write_file("box/{part}/empty{i}", "") }
    }

    thing.put(place)
    expect main_host().run_function(() => used_bytes("box", Ticket("box")))
      == if is_for_mail and thing is :file { 350 } else { 300 }
  })
}
