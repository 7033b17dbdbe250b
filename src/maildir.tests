import file_details
import system { FakeDisk }

with Fs, Disk, FileInfo, FileControl = FakeDisk.new()

type Thing = file | empty_folder | link_to_file | link_to_folder | broken_link | link_to_mailbox

fn Thing.put(self, path: Path) {
  match self {
    :file => io.save(path, "x".repeat(50))
    :empty_folder => io.make_folders(path)
    :link_to_file => file_details.make_symlink("/here/other/cur/1.a.b", path)
    :link_to_folder => file_details.make_symlink("/here/other/cur", path)
    :broken_link => file_details.make_symlink("/here/gone", path)
    :link_to_mailbox => file_details.make_symlink("/here/box", path)
  }
}

test "whatever is put wherever in a mailbox, only the files in new/ and cur/ count" {
  for path in [
    "box/new/1.a.b", "box/cur/1.a.b", "box/.Sent/cur/1.a.b", "box/.Team/tmp/1.a.b",
    "other/cur/1.a.b",
  ] {
    Fs.write_file(path, "x".repeat(100))
  }

  // Many files are looked up in another way than a few.
  for i in 0..each(0, 10) {
    for folder in ["new", "cur", ".Sent/cur"] { Fs.write_file("box/{folder}/empty{i}", "") }
  }

  (place, is_for_mail): (Path, Bool) = each(
    ("box/notes", false),
    ("box/.Notes", false),
    ("box/.Team/new", false),
    ("box/.Team/cur", false),
    ("box/.Team/tmp/2.a.b", false),
    ("box/new/2.a.b", true),
    ("box/cur/2.a.b", true),
    ("box/.Sent/cur/2.a.b", true),
  )
  thing = each(Thing.all)
  thing.put(place)
  expect used_bytes("box", Ticket("box")) == if is_for_mail and thing is :file { 350 } else { 300 }
}
