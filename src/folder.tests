expect is_folder_name(each("A", "Lists/Go", "All mail", "a-b_c/0/9", "x".repeat(200)))
expect not is_folder_name(each("", "/", "/A", "A/", "A//B", "..", "A.B", "März", "x".repeat(201)))

const existing: List<Text> = [
  ".shop", ".Shop", ".SHOP", ".My news", ".Lists.Go", ".a+b", ".Sent", ".DRAFTS", ".trash",
  ".INBOX",
]

test "the first tag that names a folder picks it, and a tie goes to the first in byte order" {
  expect picked_by_tag(["none", "shop", "my news"], existing) == "SHOP"
  expect picked_by_tag(["my news", "shop"], existing) == "My news"
}

test "a tag picks only a top-level folder, by its whole name, and no special one" {
  tag = each("", ".", "sho", "shop+a", "a+b", "lists.go", "lists/go", "sent", "drafts", "trash")
  expect picked_by_tag([tag], existing) is none
  expect picked_by_tag([tag, "shop"], existing) == "SHOP"
}

expect picked_by_tag(["inbox", "shop"], existing) is none
