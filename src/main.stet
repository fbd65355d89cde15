// The command: reads a site file, makes a plan and prints it.
import cli
import io
import system
import ./plan { inspects_nothing, is_safe, keeps_margin, only_drives }
import ./planner
import ./report
import ./site { Amount, Margin, Site }
import ./site_file
import ./stranded { needs_new_relays }

// Plans a rescue robot's route through a building, and where it should drop its radio relays.
data Options {
  site: cli.FileOrDash,  // the site file, or - for standard input
  relays: Amount?,       // carry this many relays, whatever the file says; needed from inside
  battery: Amount?,      // have this much battery, whatever the file says; needed from inside
  margin: Margin?,       // keep this many dB to spare on every link, whatever the file says
  rooms: List<Symbols>,  // plan only for the rooms with these symbols, as in --rooms ABD
  effort: Effort = 10,   // how long to search: 1 is quick, and 100 may find a better plan
  steps: Bool,           // also list every step, with its whole chain
}

type Symbols = Text where not it.is_empty(), "needs at least one symbol"
type Effort = Int where 1 <= it <= 1_000_000
const rounds_per_effort = 300

Options is cli.Cli {
  site as "SITE", margin as "--margin DB", rooms as "--rooms SYMBOLS"
}

// A report is only written for the site that was read, and for a plan that's safe in it.
claim before report.write(site, outcome, _) {
  last read_site returned given and identical(site, given) and is_safe(site, outcome.plan.steps)
}

// That plan keeps the margin, unless it does nothing but bring the robot out. It then only drops a
// relay if there's no way out without one.
claim before report.write(site, outcome, _) {
  keeps_margin(site, outcome.plan.steps)
    or (site.starts_inside()
      and inspects_nothing(outcome.plan.steps)
      and (only_drives(outcome.plan.steps) or needs_new_relays(site)))
}

type BadInput { message: Text }

fn read_site(options: Options) -> Site {
  // The file says what the robot set out with, so a plan from inside never counts on that.
  claim if succeeds and result.starts_inside() {
    options.relays == result.robot.relays and options.battery == result.robot.battery
  }

  var site = parse_file(options.site)
  override_figures(edit site, options)
  check_figures(site, options)
  choose_rooms(edit site, options.rooms)
  site
}

fn parse_file(file: cli.FileOrDash) -> Site {
  bytes = io.reader_or_stdin(file.path()).read_all() catch e { fail BadInput { message: "{e}" } }
  text = bytes.utf8() else fail BadInput { message: "the site file has to be saved as UTF-8" }
  site_file.parse(text) catch mistake {
    place = if mistake.line is some(line) { "line {line}: " } else { "" }
    fail BadInput { message: place + mistake.message }
  }
}

fn override_figures(edit site: Site, options: Options) {
  if options.relays is some(relays) { site.robot.relays = relays }
  if options.battery is some(battery) { site.robot.battery = battery }
  if options.margin is some(margin) { site.radio.margin = margin }
}

// These checks wait until the options are applied. A figure that's wrong is reported before one
// that's missing.
fn check_figures(site: Site, options: Options) {
  if site.robot.reserve > site.robot.battery {
    fail BadInput { message: "--battery is less than the reserve, {site.robot.reserve}" }
  }

  most = site.radio.signal_at_1m - site.radio.weakest_signal
  if site.radio.margin > most {
    fail BadInput {
      message: "no link could have that margin: signal_at_1m less weakest_signal is {most} dB",
    }
  }

  if site.starts_inside() and (options.relays is none or options.battery is none) {
    fail BadInput { message: "the robot is inside, so give --relays and --battery as they are now" }
  }
}

// Keeps the rooms that --rooms names, or without it, those that are still to do.
fn choose_rooms(edit site: Site, named: [Symbols]) {
  if named.is_empty() {
    site.keep_rooms(room => not room.is_done)
    return
  }

  symbols = named.join("")
  for symbol in symbols.chars {
    if not site.rooms.any(room => room.symbol == symbol) {
      fail BadInput { message: "--rooms has `{symbol}`, which isn't a room's symbol" }
    }
  }

  site.keep_rooms(room => symbols.chars.has(room.symbol))
}

fn main() -> u8 {
  options = cli.read<Options>("relays") catch e { return cli.report(e) }
  site = read_site(options) catch e {
    return io.report(2, "relays: {system.unquoted_line(e.message)}")
  }

  outcome = planner.make_plan(site, options.effort * rounds_per_effort) catch stranded {
    return io.report(4, "relays: {system.unquoted_line(report.why_no_plan(site, stranded))}")
  }

  text = report.write(site, outcome, options.steps)
  io.with_stdout(add => add(text)) catch e {
    return io.report(3, "relays: the output is incomplete: {e.text()}")
  }

  0
}
