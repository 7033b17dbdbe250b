// Finds how much of its quota a mailbox has used.
import io
import ./known_sizes { Sizes, Ticket }
import ./maildir { folders_of, is_directory, names_in, Part, part_of }

const max_measurings = 4  // Whichever one a move spoils, that leaves two good ones in a row.

// A size that isn't in a file's name is looked up in one of two ways. For more files than this in
// one part it pays to open the part, where each lookup is several times faster, and to remember the
// sizes. A few cost little, so they're looked up by path, and afresh in each measuring.
//
// The tests that stall a measurement rely on that second way, since a scene can stall a lookup by
// path but not one in an open part. They need this to be 3 or more.
const max_lookups_by_path = 4

// The size of all the messages in a mailbox and in its folders, such as .Sent. It's measured
// each time, since mail readers add and remove messages without telling this server.
pub fn used_bytes(mailbox: Path, ticket: Ticket) -> i128 fails io.Error {
  claim if succeeds { result >= 0 }

  var known = ticket.take_known()
  total = measure_until_steady(mailbox, edit known.sizes)
  ticket.pass_on(known)
  total
}

// A message that a reader moves or flags meanwhile may be missed or counted twice, and a Maildir
// has no lock. So it's measured until two totals in a row agree, or else the largest is taken.
fn measure_until_steady(mailbox: Path, edit sizes: Sizes) -> i128 fails io.Error {
  var last = measure(mailbox, edit sizes), largest = last
  for _ in 1..max_measurings {
    total = measure(mailbox, edit sizes)
    if total == last { return total }
    last = total
    largest = max(largest, total)
  }

  largest
}

fn measure(mailbox: Path, edit sizes: Sizes) -> i128 fails io.Error {
  claim if succeeds { result >= 0 }

  var total: i128 = 0
  for part in parts_with_mail(mailbox) {
    edit known = sizes.get_or_insert(part.display(), Map())
    var unknown = List<Text>()
    for name in names_in(part) {
      match size_in_name(name) else known.get(name) {
        some(size) => total += size
        none => unknown.push(name)
      }
    }

    total += if unknown.size > max_lookups_by_path {
      look_up_and_remember(part, unknown, edit known)
    } else {
      look_up_by_path(part, unknown)
    }
  }

  total
}

// Returns the total size of these files.
fn look_up_by_path(part: Path, names: [Text]) -> i128 fails io.Error {
  claim if succeeds { result >= 0 }

  var total: i128 = 0
  for name in names {
    total += message_size(io.stat_no_follow("{part}/{name}")) else 0
  }

  total
}

// Returns the total size of these files, and adds each one's to `known`.
fn look_up_and_remember(part: Path, names: [Text], edit known: Map<Text, Size>) -> i128
    fails io.Error {
  claim if succeeds { result >= 0 }

  opened = io.Folder.open_to_read(part) catch io.Error { reason: :missing, .. } { return 0 }
  var total: i128 = 0
  for name in names {
    size = message_size(opened.stat(name)) else continue
    known[name] = size
    total += size
  }

  total
}

// The new/ and cur/ of a mailbox and of each of its folders.
fn parts_with_mail(mailbox: Path) -> List<Path> fails io.Error {
  with_mail: [Part; 2] = [:new, :cur]
  var found = with_mail.map(part => part_of(mailbox, part))
  for folder in folders_of(mailbox) {
    for part in with_mail {
      path = part_of(folder, part)
      if is_directory(path) { found.push(path) }
    }
  }

  found
}

fn size_in_name(name: Str) -> Size? {
  fields = try name.cut(':').0.cut_text(",S=").1
  Size.of(try fields.cut(',').0.parse_digits(10))
}

// A link or a directory isn't a message, and a file that a reader has just removed takes no space.
fn message_size(found: io.Stat?) -> Size? {
  if found is some(stat) and stat.kind == :file { Size(stat.size) } else { none }
}

expect size_in_name(each("1.a.b,S=120", "1.a.b,S=120,W=124:2,S", "1.a.b,S=120:2,")) == 120
expect size_in_name(each("1.a.b", "1.a.b:2,S", "1.a.b,S=", "1.a.b,S=-1")) is none
