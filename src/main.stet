// Collects compilers' reports of the outdated features that projects use, and tells a language's
// maintainers which ones they can remove. README.md describes the protocol.
import cli
import net
import system
import tasks
import server/config { tokens_from_env }
import server/listener
import server/saved_state
import ./catalog
import ./queries
import ./quotas
import ./releases
import ./state { database }
import ./talk

// These keep new code from going around the claims in talk.stet.
claim never uses queries.answer except [talk.handle_connection]
claim never uses talk.save_report except [talk.respond]
claim never uses talk.pay_and_record except [talk.save_report]
claim never uses state.State.record except [talk.pay_and_record]
claim never uses quotas.Quotas.charge except [talk.pay_and_record]
claim never uses talk.save_change except [talk.handle_connection]
claim never uses releases.Releases.apply except [talk.save_change]

data Options is cli.Cli {
  listen: net.Address,  // where builds and maintainers connect
  // a JSON file of the outdated features, each with the first compiler to report it
  features: cli.File,
  data: cli.File?,  // the folder that holds the reports (data by default)
  // how many projects, uses and skipped features one address may add in an hour
  hourly_quota: quotas.Quota = 20_000,
}

fn run_listener(address: net.Address, config: talk.Config) {
  has_listened = listener.serve(
    address.host,
    address.port,
    talk.options,
    port => Console.line("listening on {address.line_with_port(port)}"),
    connection => talk.handle_connection(edit connection, config),
    talk.send_goodbye,
  )
  if not has_listened { tasks.quit(1) }
}

// The exit code is 2 for a bad setting, 3 if the data is in use, 4 if it's damaged, and 1 for any
// other failure.
fn main() {
  system.private_file_modes()  // so that this machine's other users can't read what it saves
  options = cli.read<Options>("what-can-we-remove")
  config = talk.Config {
    catalog: catalog.load(options.features.path()),
    maintainers: tokens_from_env("MAINTAINERS"),
    hourly_quota: options.hourly_quota,
  }

  data: Path = options.data?.path() else "data"
  with saved_state.Store = database.open_in(data) {
    database.upkeep().run(() => run_listener(options.listen, config))
  }
}
