// Everyone's rules for filing mail, and where they send each owner's copy. Nothing here waits.
import json { RawJson }
import ./address { Address }
import ./config { Config, RuleConfig }
import ./directory { Directory, OwnerName }
import ./envelope { Recipient }
import ./folder { FolderName }
import ./header { Header }
import ./rule { Flaw, Rule }

pub type Rulebook { own: Map<OwnerName, OwnFiling>, common: List<Rule> }

data OwnFiling { rules: List<Rule>, uses_tags: Bool }

// Where in its owner's mailbox a copy should go. What tags pick depends on which folders exist.
pub type Place = inbox | folder(FolderName) | by_tag(List<Text>)

pub data Decision { place: Place, allows_notice: Bool = true }

// A mistake in a rule, which is counted from 1 in its owner's list, or else in everyone's.
pub data BadRule { owner: OwnerName?, number: Int, flaw: Flaw }

pub fn BadRule.sentence(self) -> LogLine {
  whose = if @owner is some(name) { Text(name) } else { "everyone" }
  "rule {@number} for {whose} {@flaw.words()}"
}

// `directory` is the one that was made from these settings.
pub fn Rulebook.new(settings: Config, directory: Directory) -> Rulebook fails BadRule {
  var own = Map<OwnerName, OwnFiling>()
  for entry in settings.owners {
    name = owner_at(entry.address, directory) else panic("an owner's address leads to them")
    own[name] = OwnFiling {
      rules: read_rules(entry.rules, name, directory),
      uses_tags: entry.file_by_tag,
    }
  }

  Rulebook { own, common: read_rules(settings.rules, none, directory) }
}

fn owner_at(address: Str, directory: Directory) -> OwnerName? {
  directory.resolve(try Address.parse(address))
}

fn read_rules(written: [RawJson], owner: OwnerName?, directory: Directory) -> List<Rule>
    fails BadRule {
  var rules = List<Rule>()
  for at, source in written {
    rule = read_rule(source, owner, directory) catch flaw {
      fail BadRule { owner, number: at + 1, flaw }
    }

    rules.push(rule)
  }

  rules
}

fn read_rule(source: RawJson, owner: OwnerName?, directory: Directory) -> Rule fails Flaw {
  // The strict reader's own words would give a line number that's counted from the rule's start.
  entry = json.decode<RuleConfig>(source.text()) catch e { fail Flaw.unreadable(e) }
  _ = json.decode_strict<RuleConfig>(source.text()) catch e { fail Flaw.unknown_field(e.path) }

  rule = Rule(entry)
  if entry.to is some(address) {
    reached = owner_at(address, directory) else fail Flaw.to_nobody
    if owner is some(name) and name != reached { fail Flaw.to_someone_else }
  }

  rule
}

pub fn Rulebook.has_rules_for(self, owner: OwnerName) -> Bool {
  not (@filing_of(owner).rules.is_empty() and @common.is_empty())
}

pub fn Rulebook.decide(
  self,
  owner: OwnerName,
  recipients: [Recipient],
  header: Header,
) -> Decision {
  own = @filing_of(owner)
  if not (@has_rules_for(owner) or own.uses_tags) { return Decision { place: :inbox } }

  addresses = recipients.filter(it => it.owner == owner).map(it => copy it.address)
  deciding = own.rules.first_where(it => it.matches(addresses, header))
    else @common.first_where(it => it.matches(addresses, header))
  if deciding is some(rule) {
    place: Place = if folder.is_inbox(rule.folder) { :inbox } else { :folder(rule.folder) }
    return Decision { place, allows_notice: rule.allows_notice }
  }

  tags: List<Text> = addresses.filter_map(it => it.tag().map(tag => copy tag))
  Decision { place: if own.uses_tags and not tags.is_empty() { :by_tag(tags) } else { :inbox } }
}

fn Rulebook.filing_of(self, owner: OwnerName) -> read OwnFiling {
  @own.get(owner) else panic("the name came from the directory")
}
