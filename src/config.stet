// The operator's file of owners, aliases and rules, as it's written. directory.stet and filing.stet
// check it.
import json { Json, RawJson }
import ./away { Away }

// Each rule is left as JSON and read by itself, so that any mistake can say which rule it's in.
pub data Config is Json {
  owners: List<OwnerConfig>,
  aliases: Map<Text, Text> = Map(),
  rules: List<RawJson> = [],
}

pub data OwnerConfig is Json {
  address: Text,
  quota_bytes: Size? = none,
  away: Away? = none,
  rules: List<RawJson> = [],
  file_by_tag: Bool = false,
}

pub data RuleConfig {
  folder: Text,
  to: Text? = none,
  from: Text? = none,
  list: Text? = none,
  subject: Text? = none,
  spam: Bool? = none,
  notice: Bool = true,
}

// If a null counted as no condition, its rule would take mail that it wasn't meant for.
pub RuleConfig is Json { null_is_none = false }
