// Everyone's rules for filing mail, and where they send each owner's copy. Nothing here waits.
import json { RawJson }
import ./address { Address }
import ./config { Config, OwnerConfig, RuleConfig }
import ./directory { Directory, OwnerName }
import ./envelope { Recipient }
import ./folder { FolderName }
import ./header { Header }
import ./rule { Flaw, Rule }

pub type Rulebook { own: Map<OwnerName, OwnFiling>, common: List<Rule> }

data OwnFiling { rules: List<Rule>, uses_tags: Bool }

// Where in its owner's mailbox a copy should go. What tags pick depends on which folders exist.
pub type Place = inbox | folder(FolderName) | by_tag(List<Text>)

pub data Decision { place: Place, allows_notice: Bool = true }

// A mistake in a rule, which is counted from 1 in its owner's list, or else in everyone's.
pub data BadRule { owner: OwnerName?, number: Int, flaw: Flaw }

pub fn BadRule.sentence(self) -> LogLine {
  whose = if @owner is some(name) { Text(name) } else { "everyone" }
  "rule {@number} for {whose} {@flaw.words()}"
}

// `directory` is the one that was made from these settings.
pub fn Rulebook.new(settings: Config, directory: Directory) -> Rulebook fails BadRule {
  // An owner has only what's in their own entry, and everyone's rules are those at the top.
  claim if succeeds {
    are_read_from(result.common, settings.rules) and every name, it in result.own {
      any entry in settings.owners { is_entry_of(name, it, entry, directory) }
    }
  }

  var own = Map<OwnerName, OwnFiling>()
  for entry in settings.owners {
    name = owner_at(entry.address, directory) else panic("an owner's address leads to them")
    own[name] = OwnFiling {
      rules: read_rules(entry.rules, name, directory),
      uses_tags: entry.file_by_tag,
    }
  }

  Rulebook { own, common: read_rules(settings.rules, none, directory) }
}

spec fn is_entry_of(
  name: OwnerName,
  own: OwnFiling,
  entry: OwnerConfig,
  directory: Directory,
) -> Bool {
  owner_at(entry.address, directory) == name
    and own.uses_tags == entry.file_by_tag
    and are_read_from(own.rules, entry.rules)
}

spec fn are_read_from(rules: [Rule], written: [RawJson]) -> Bool {
  rules.size == written.size and every i, rule in rules { is_read_from(rule, written[i]) }
}

spec fn is_read_from(rule: Rule, source: RawJson) -> Bool {
  json.decode<RuleConfig>(source.text()) returns entry and rule.says(entry)
}

fn owner_at(address: Str, directory: Directory) -> OwnerName? {
  directory.resolve(try Address.parse(address))
}

fn read_rules(written: [RawJson], owner: OwnerName?, directory: Directory) -> List<Rule>
    fails BadRule {
  claim if succeeds { are_read_from(result, written) }

  var rules = List<Rule>()
  for at, source in written {
    rule = read_rule(source, owner, directory) catch flaw {
      fail BadRule { owner, number: at + 1, flaw }
    }

    rules.push(rule)
  }

  rules
}

fn read_rule(source: RawJson, owner: OwnerName?, directory: Directory) -> Rule fails Flaw {
  claim if succeeds { is_read_from(result, source) }

  // The strict reader's own words would give a line number that's counted from the rule's start.
  entry = json.decode<RuleConfig>(source.text()) catch e { fail Flaw.unreadable(e) }
  _ = json.decode_strict<RuleConfig>(source.text()) catch e { fail Flaw.unknown_field(e.path) }

  rule = Rule(entry)
  if entry.to is some(address) {
    reached = owner_at(address, directory) else fail Flaw.to_nobody
    if owner is some(name) and name != reached { fail Flaw.to_someone_else }
  }

  rule
}

pub fn Rulebook.has_rules_for(self, owner: OwnerName) -> Bool {
  not (@filing_of(owner).rules.is_empty() and @common.is_empty())
}

pub fn Rulebook.decide(
  self,
  owner: OwnerName,
  recipients: [Recipient],
  header: Header,
) -> Decision {
  // The first rule that applies decides, of the owner's own and then everyone's.
  spec rules = @rules_for(owner)
  claim every i, rule in rules {
    if applies(rule, owner, recipients, header)
        and every j in 0..i { not applies(rules[j], owner, recipients, header) } {
      follows(result, rule)
    }
  }

  // Without one, only tags can choose, and only for an owner who asked for that.
  claim if every rule in rules { not applies(rule, owner, recipients, header) } {
    result.allows_notice
      and (result.place is :inbox or (result.place is :by_tag(_) and @filing_of(owner).uses_tags))
  }

  // Whatever the sender wrote, a folder that may be made is one that these rules name.
  claim if result.place is :folder(name) {
    any rule in rules { rule.folder == name }
  }

  if not @has_rules_for(owner) { return @decide_without_rules(owner, recipients) }

  own = @filing_of(owner)
  addresses = addresses_of(owner, recipients)
  rule = own.rules.first_where(it => it.matches(addresses, header))
    else @common.first_where(it => it.matches(addresses, header))
    else return Decision { place: if own.uses_tags { place_by_tags(addresses) } else { :inbox } }
  place: Place = if folder.is_inbox(rule.folder) { :inbox } else { :folder(rule.folder) }
  Decision { place, allows_notice: rule.allows_notice }
}

// What `decide` answers for an owner who has no rules. It needs no header.
pub fn Rulebook.decide_without_rules(self, owner: OwnerName, recipients: [Recipient]) -> Decision {
  if not @filing_of(owner).uses_tags { return Decision { place: :inbox } }
  Decision { place: place_by_tags(addresses_of(owner, recipients)) }
}

fn addresses_of(owner: OwnerName, recipients: [Recipient]) -> List<Address> {
  recipients.filter(it => it.owner == owner).map(it => copy it.address)
}

fn place_by_tags(addresses: [Address]) -> Place {
  tags: List<Text> = addresses.filter_map(it => it.tag().map(tag => copy tag))
  if tags.is_empty() { :inbox } else { :by_tag(tags) }
}

spec fn Rulebook.rules_for(self, owner: OwnerName) -> [Rule] {
  if @own.get(owner) is some(own) { own.rules + @common } else { [] }
}

spec fn applies(rule: Rule, owner: OwnerName, recipients: [Recipient], header: Header) -> Bool {
  (if rule.to is some(key) {
    any it in recipients {
      it.owner == owner and (it.address.key() == key or it.address.untagged_key() == key)
    }
  })
    and (if rule.from is some(author) { header.authors.has(author) })
    and (if rule.list is some(id) { header.lists.has(id) })
    and (if rule.subject is some(part) {
      any it in header.subjects { it.contains(part) }
    })
    and (if rule.spam is some(is_spam) { header.is_spam == is_spam })
}

spec fn follows(decision: Decision, rule: Rule) -> Bool {
  decision.allows_notice == rule.allows_notice
    and if rule.folder.lower_ascii() == "inbox" {
      decision.place is :inbox
    } else {
      decision.place is :folder(name) and name == rule.folder
    }
}

fn Rulebook.filing_of(self, owner: OwnerName) -> read OwnFiling {
  @own.get(owner) else panic("the name came from the directory")
}
