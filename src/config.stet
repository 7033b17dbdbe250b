// The operator's file of owners and aliases, as it's written. directory.stet checks it.
import json { Json }
import ./away { Away }

pub data Config is Json { owners: List<OwnerConfig>, aliases: Map<Text, Text> = Map() }

pub data OwnerConfig is Json { address: Text, quota_bytes: Size? = none, away: Away? = none }
