// lmtpd --listen HOST:PORT --config FILE --mail DIR --outbox DIR --data DIR
//
// An LMTP server that puts mail into its owners' mailboxes. README.md describes the config.
import cli
import io
import net
import settings
import system
import tasks
import server/config as server_config
import server/listener
import server/saved_state
import ./address { HostName }
import ./config { Config }
import ./delivery
import ./directory { Directory, Mistake }
import ./drafts
import ./filing { BadRule, Rulebook }
import ./history { database }
import ./housekeeping
import ./links
import ./maildir
import ./measuring
import ./notices
import ./placing
import ./site { MessageLimit, Site }
import ./stand_ins
import ./storing
import ./talk

// Nothing gets round the claims about copies and notices.
claim never uses drafts.stage except [placing.try_to_publish, notices.send_if_due]
claim never uses drafts.publish except [placing.try_to_publish, notices.send_if_due]
claim never uses placing.try_to_publish except [placing.place_copy]
claim never uses placing.place_copy except [storing.store_if_it_fits]
claim never uses storing.store_if_it_fits except [storing.deliver_copy]
claim never uses delivery.deliver except [talk.receive]
claim never uses storing.deliver_copy except [delivery.deliver_to_each]
claim never uses delivery.deliver_to_each except [delivery.deliver, stand_ins.hand_over]
claim never uses stand_ins.hand_over except [talk.receive]
claim never uses notices.send_if_due except [notices.answer_for]
claim never uses notices.answer_for except [notices.answer]
claim never uses notices.answer except [talk.receive]
claim never uses history.History.record except [notices.send_if_due]

// Each step on a Maildir is taken where a disk that hangs can't hold up the other tasks.
claim before links.refuse_in_mailbox(_) inside maildir.unless_hung { true }
claim before measuring.used_bytes(_) inside maildir.unless_hung { true }
claim before drafts.stage(_) inside maildir.unless_hung { true }
claim before maildir.folder_names(_) inside maildir.unless_hung { true }
claim before io.rename(_) inside maildir.unless_hung { true }

data Options is cli.Cli {
  listen: net.Address,                           // where the gateway connects
  config: cli.File,                              // the JSON file of owners, aliases and rules
  mail: cli.File,                                // the folder that has a Maildir for each owner
  outbox: cli.File,                              // the Maildir that away notices are written to
  data: cli.File,                                // the folder that records who has had a notice
  hostname: HostName = "localhost",              // what this server calls itself
  max_message_bytes: MessageLimit = 52_428_800,  // the largest message that's accepted
}

fn load_site(options: Options) -> Site {
  written = settings.json_file<Config>(options.config.path())
  directory = Directory(written) catch Mistake(e) {
    fail server_config.exit_error(2, "{options.config}: {e.address} {e.problem.words}")
  }

  rulebook = Rulebook(written, directory) catch BadRule(e) {
    fail server_config.exit_error(2, "{options.config}: {e.sentence()}")
  }

  Site {
    hostname: options.hostname,
    max_message_bytes: options.max_message_bytes,
    directory,
    rulebook,
    mail_folder: options.mail.path(),
    outbox: options.outbox.path(),
  }
}

fn serve(listen: net.Address, site: Site) {
  has_listened = listener.serve(
    listen.host,
    listen.port,
    talk.options(site),
    port => Console.line("listening on {listen.line_with_port(port)}"),
    connection => talk.handle_connection(edit connection, site),
    talk.send_goodbye,
    background: () => housekeeping.run(site),
  )
  if not has_listened { tasks.quit(1) }
}

// The exit code is 2 for a bad option or config, 3 if the data is in use, 4 if it's damaged, and 1
// for any other failure.
fn main() {
  system.private_file_modes()  // so that this machine's other users can't read the mail
  options = cli.read<Options>("lmtpd")
  site = load_site(options)
  io.make_folders(site.mail_folder)
  io.make_folders(site.outbox)
  with saved_state.Store = database.open_in(options.data.path()) {
    database.upkeep().run(() => serve(options.listen, site))
  }
}
