// The signs of automatic mail, for the claims in automatic.stet. The names and marks are written
// out again on purpose, so that a slip in the code's lists can't change the claims too.
import ./address { Address }

// `unsigned` is the address behind any signatures. A hyphen, an underscore or a dot may come
// between the words of its name.
pub spec fn belongs_to_robot(written: Address, unsigned: Address) -> Bool {
  name = unsigned.local.bytes.cut('+').0.replace("_", "-").replace(".", "-")
  written.domain == ""
    or has_word(name, "mailer-daemon")
    or has_word(name, "postmaster")
    or has_word(name, "listserv")
    or has_word(name, "majordomo")
    or has_word(name, "bounce")
    or has_word(name, "bounces")
    or has_word(name, "noreply")
    or has_word(name, "no-reply")
    or has_word(name, "donotreply")
    or has_word(name, "do-not-reply")
    or name.starts_with("owner-")
    or name.ends_with("-owner")
    or name.ends_with("-request")
}

spec fn has_word(name: [u8], word: [u8]) -> Bool {
  name == word or name.starts_with(word + ['-']) or name.ends_with(['-'] + word)
}

pub spec fn marks_automatic(field: [u8], value: [u8]) -> Bool {
  name = field.lower_ascii()
  words = blanked(value.lower_ascii()).word_list()
  marks_spam(field, value)
    or name.starts_with("list-")
    or name == "mailing-list"
    or name == "x-autoreply"
    or name == "x-autorespond"
    or name == "x-failed-recipients"
    or (name == "auto-submitted" and not (words.size == 1 and words[0] == "no"))
    or ((name == "precedence" or name == "x-precedence") and any word in words {
      word == "bulk" or word == "list" or word == "junk" or word == "auto_reply"
    })
    or (name == "x-auto-response-suppress"
      and any word in words { word == "all" or word == "oof" or word == "autoreply" })
    or (name == "x-spam-flag" and any word in words { word == "yes" })
    or (name == "content-type" and words.size > 0 and words[0] == "multipart/report")
}

pub spec fn marks_spam(field: [u8], value: [u8]) -> Bool {
  name = field.lower_ascii()
  words = blanked(value.lower_ascii()).word_list()
  (name == "x-spam-flag" or name == "x-spam" or name == "x-spam-status")
    and words.size > 0
    and words[0] == "yes"
}

// A field's value, with a space for each comma, semicolon and byte of a comment.
pub spec fn blanked(value: [u8]) -> [u8] {
  last = value.last() else return []
  earlier = value[..value.size - 1]
  blanked(earlier)
    + if open_comments(earlier) > 0 or last is '(' | ',' | ';' { [' '] } else { [last] }
}

pub spec fn open_comments(value: [u8]) -> Int {
  claim result >= 0

  last = value.last() else return 0
  earlier = open_comments(value[..value.size - 1])
  match last {
    '(' => earlier + 1
    ')' => max(earlier - 1, 0)
    else => earlier
  }
}
