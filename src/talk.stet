// Handles one connection. A report or a release gets its reply only once it's safely on disk.
import cores
import error
import net
import server/auth_throttle
import server/config { Tokens }
import server/listener
import server/rules
import server/saved_state
import ./builds { Build }
import ./catalog { Catalog }
import ./headers { Header }
import ./names { Feature }
import ./projects { Day }
import ./protocol { Query }
import ./queries
import ./quotas { Quota }
import ./refusal { Refusal }
import ./releases { Change }
import ./skipped_features { SkippedLines }
import ./state { database, ProjectId, State }
import ./uses { Use }

const max_report_line_size = 256
const max_request_size = 32 << 10  // A query may name every feature in the catalog.

// What the operator chose at startup.
pub data Config { catalog: Catalog, maintainers: Tokens, hourly_quota: Quota }

pub const options: listener.Options = listener.Options {
  request_read_timeout: 30s,
  shutdown_timeout: 4s,
  files_per_connection: 0,
  memory_per_connection: 1 << 20,  // A report is held in memory until its last line.
}

// A refusal ends the connection, so that the rest of a report isn't taken for new requests.
pub fn handle_connection(edit connection: listener.Connection, config: Config) {
  // No question is answered until this connection has given a maintainer's token.
  claim before queries.answer(_, _, _, _) { auth_throttle.verify_token_text returned :valid(_) }

  // Nor is any release recorded or withdrawn.
  claim before save_change(_, _, _) { auth_throttle.verify_token_text returned :valid(_) }

  var maintainer: Maintainer? = none
  loop {
    // A login lasts from one request to the next only through this variable.
    invariant maintainer is none or auth_throttle.verify_token_text returned :valid(_)

    connection.mark_idle()  // A shutdown doesn't wait for a connection that is between requests.
    reply = respond(edit connection, edit maintainer, config) catch e {
      match e {
        listener.EndReason(reason) => fail reason
        Refusal(reason) => return connection.send("ERR {reason.name}\n")
        error.Error(failure) => {
          Log.line("can't save a report or a release: {failure}")
          return connection.send("ERR try_later\n")
        }
      }
    }

    connection.send("{reply}\n")
  }
}

fn respond(
  edit connection: listener.Connection,
  edit maintainer: Maintainer?,
  config: Config,
) -> Text {
  // What's saved is the report that was sent, and only once all of it has been read.
  claim before save_report(id, build, _, _) {
    any protocol.parse_request(_) returned request {
      request is :report(sender, header) and id == sender and build.header == header
    }
  }

  claim before save_report(_, build, _, _) {
    last read_build returned sent and identical(sent, build)
  }

  // The build that's saved rules out no feature that one of its skipped lines had.
  claim before save_report(_, build, _, _) {
    every protocol.parse_report_line(_) returned line {
      if line is :skipped(feature) { build.skipped.may_have(feature, config.catalog) }
    }
  }

  // No report is acknowledged without being saved.
  claim if succeeds {
    after protocol.parse_request(_) returned :report(_, _) { save_report returned _ }
  }

  // Nor is a change to the releases, and the one that's saved is the one that was sent.
  claim if succeeds {
    after protocol.parse_request(_) returned :change(_) { save_change returned _ }
  }

  claim before save_change(_, change, _) {
    any protocol.parse_request(_) returned request {
      request is :change(sent) and identical(sent, change)
    }
  }

  // The reply to a report gives the number of lines that were skipped, if there were any.
  claim if succeeds {
    after read_build returned build {
      any save_report returned saved {
        result
          == if build.skipped.count == 0 { saved } else { "{saved} skipped={build.skipped.count}" }
      }
    }
  }

  match protocol.parse_request(connection.read_line(max_request_size)) {
    :report(id, header) => {
      remembered = database.state().skipped_features(id)
      build = read_build(edit connection, header, remembered, config.catalog)
      reply = save_report(id, build, connection.source(), config)
      if build.skipped.count == 0 { reply } else { "{reply} skipped={build.skipped.count}" }
    }
    :login(token) => {
      maintainer = log_in(connection.socket, token, config)
      "OK"
    }
    :query(query) => {
      asker = maintainer else fail Refusal.denied
      connection.flush()  // Earlier replies shouldn't wait for a long query.
      answer(asker, query, config.catalog)
    }
    :change(change) => save_change(maintainer else fail Refusal.denied, change, config.catalog)
  }
}

// Only `log_in` makes one, and every query or change to the releases takes one.
type Maintainer {}

fn log_in(socket: net.Conn, token: Str, config: Config) -> Maintainer {
  match auth_throttle.verify_token_text(socket, token, config.maintainers) {
    :valid(_) => Maintainer {}
    :invalid => fail Refusal.denied
    :try_later => fail Refusal.try_later
  }
}

// Reports are still taken while this works, and it sees the data as it was when it began.
fn answer(_asker: Maintainer, query: Query, catalog: Catalog) -> Text {
  snapshot = database.state()
  today = projects.day_of(Clock.now())
  cores.compute(() => queries.answer(snapshot, query, catalog, today)) else fail Refusal.try_later
}

fn save_change(_by: Maintainer, change: Change, catalog: Catalog) -> Text {
  claim if succeeds { saved_state.Database.change returned _ }
  claim if succeeds { releases.Releases.apply returned _ }
  claim before releases.Releases.apply(_, applied, listed) {
    identical(applied, change) and identical(listed, catalog)
  }

  record_count =
    database.change(rules.no_caller(), (state, _) => state.releases.apply(change, catalog))
  "OK records={record_count}"
}

// Reads up to the report's END. Without it, a complete build that was cut off would seem to have
// stopped using the rest of its features. `remembered` has the project's skipped features.
fn read_build(
  edit connection: listener.Connection,
  header: Header,
  take remembered: Set<Feature>,
  catalog: Catalog,
) -> Build {
  claim if succeeds { last protocol.parse_report_line returned :end }
  claim if succeeds {
    every use: Use {
      result.uses.has(use) == any protocol.parse_report_line(_) returned line { line == :use(use) }
    }
  }

  claim if succeeds {
    result.skipped.count
      == protocol.parse_report_line.calls.count(call => call.result is :skipped(_))
  }

  // Only an unlisted feature that the project doesn't have is left out, and never without a trace.
  claim if succeeds {
    every protocol.parse_report_line(_) returned line {
      if line is :skipped(feature) and not result.skipped.features.has(feature) {
        catalog.first_compiler(feature) is none
          and not (old remembered).has(feature)
          and result.skipped.may_have(feature, catalog)
      }
    }
  }

  var uses = Set<Use>(), skipped = SkippedLines { remembered }
  loop {
    invariant skipped.count
      == protocol.parse_report_line.calls.count(call => call.result is :skipped(_))
    invariant identical(skipped.remembered, old remembered)
    invariant every protocol.parse_report_line(_) returned line {
      if line is :skipped(feature) and not skipped.features.has(feature) {
        catalog.first_compiler(feature) is none
          and not skipped.remembered.has(feature)
          and skipped.has_left_some_out
      }
    }

    match protocol.parse_report_line(connection.read_line(max_report_line_size)) {
      :use(use) => uses.add(use)
      :skipped(feature) => skipped.add(feature, catalog)
      :end => return Build { header, uses, skipped }
    }

    if uses.size > projects.max_uses { fail Refusal.too_many_uses }
  }
}

fn save_report(id: ProjectId, build: Build, address: u64, config: Config) -> Text {
  claim if succeeds { saved_state.Database.change returned _ }
  claim if succeeds { state.State.record returned _ }
  claim before state.State.record(_, project, recorded, _, listed) {
    project == id and identical(recorded, build) and identical(listed, config.catalog)
  }

  // If the report is refused or can't be saved, its payment is undone with the rest of the change.
  use_count = database.change(rules.no_caller(), (state, tx) => {
    pay_and_record(edit state, id, build, projects.day_of(tx.now), address, config)
  })

  "OK uses={use_count}"
}

fn pay_and_record(
  edit draft: State,
  id: ProjectId,
  build: Build,
  today: Day,
  address: u64,
  config: Config,
) -> Size {
  // A report's sender pays just its cost in the very state that it changes, and pays it once.
  claim quotas.Quotas.charge.calls.size <= 1
  claim before State.record(saved, project, recorded, day, catalog) {
    last quotas.Quotas.charge(_, payer, paid, _, _) returned _
      and payer == address
      and paid == quotas.cost_of(saved.projects.get(project), recorded, day, catalog)
  }

  cost = quotas.cost_of(draft.projects.get(id), build, today, config.catalog)
  draft.quotas.charge(address, cost, config.hourly_quota, Clock.monotonic())
  draft.record(id, build, today, config.catalog)
}

pub fn send_goodbye(socket: net.Conn, reason: listener.EndReason) {
  match reason {
    :full => _ = Net.write(socket, "ERR try_later\n")
    :too_long => _ = Net.write(socket, "ERR too_long\n")
    :draining | :idle | :stopped(_) | :closed | :aborted => {}
  }
}
