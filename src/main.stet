import cli
import io
import system
import ./answer { Aim, best_settings }
import ./coins_off { can_be_fair }
import ./parse
import ./report { Report }
import ./terms { has_exact, is_exact, is_fair }

// Turns prices into coin and bonus settings for an arcade cabinet, and prints a price card.
// Exits with 0 if the settings are exact, with 5 if they're fair, and with 1 if they're only close.
data Options {
  sheet: cli.FileOrDash,  // the coins, prices, ranges and limit, or - for standard input
  // if nothing is exact, turn optional coins off or give credits away, and cheat nobody
  fair: Bool,
  each_coin: Bool,  // add what each coin or token buys to the price card, where it can be promised
  time_limit: Duration?,  // stop searching after this long, as in 30s, and print the best so far
}

Options is cli.Cli { sheet as "SHEET" }

table Exit    | code: u8 {
  exact       | 0
  closest     | 1
  bad_input   | 2
  output_lost | 3
  out_of_time | 4
  fair        | 5
}

fn stop(exit: Exit, message: Str) -> u8 {
  io.report(exit.code, "coinage: {system.unquoted_line(message)}")
}

spec fn is_verdict(code: u8, made: Report) -> Bool {
  if is_exact(made.accepted, made.payouts.settings) and not made.off.has(true) {
    code == 0
  } else if not made.is_search_complete {
    code == 4
  } else if has_exact(made.sheet, made.sheet.ranges) {
    false
  } else if made.aim is :closest {
    code == 1
  } else if is_fair(made.accepted, made.payouts.settings) {
    code == 5
  } else {
    code == 1 and every off: List<Bool> { not can_be_fair(made.sheet, off) }
  }
}

fn main() -> u8 {
  // A report is about the sheet that was read, and the settings that were found for it.
  claim before Report.new(judged, reported_aim, reported) {
    any parse.read_sheet(_) returned given { given == judged }
      and any best_settings(searched, searched_aim, _) returned found {
        searched == judged and searched_aim == reported_aim and found == reported
      }
  }

  claim before Report.new(_, reported_aim, _) {
    any cli.read<Options>(_) returned asked { asked.fair == (reported_aim is :fair) }
  }

  // Once a sheet has been read, its whole report is printed, and the exit code is the verdict. The
  // codes are written out as README.md has them, so that a slip in Exit's table can't change both.
  claim after parse.read_sheet(_) returned _ { Report.new called }
  claim every Report.new(_, _, _) returned made {
    result == 3 or every cli.read<Options>(_) returned asked {
      io.printed() == made.text(asked.each_coin).bytes and is_verdict(result, made)
    }
  }

  // With no report there's no verdict. The command line's own answers, such as --help, are cli's.
  claim Report.new called or cli.report called or result == 2

  options = cli.read<Options>("coinage") catch e { return cli.report(e) }
  bytes = io.reader_or_stdin(options.sheet.path()).read_all() catch e {
    return stop(:bad_input, "{e}")
  }

  text = bytes.utf8() else return stop(:bad_input, "the sheet isn't UTF-8")
  sheet = parse.read_sheet(text) catch mistake {
    place = if mistake.line is some(line) { "line {line}: " } else { "" }
    return stop(:bad_input, place + mistake.message)
  }

  started = Clock.monotonic()
  aim: Aim = if options.fair { :fair } else { :closest }
  found = best_settings(
    sheet,
    aim,
    () => options.time_limit is some(limit) and Clock.monotonic() - started >= limit,
  )
  report = Report(sheet, aim, found)
  io.with_stdout(add => add(report.text(options.each_coin))) catch e {
    return stop(:output_lost, "the output is incomplete: {e}")
  }

  match report.verdict() {
    :exact => Exit.exact.code
    :fair => Exit.fair.code
    :closest | :not_fair => Exit.closest.code
    :out_of_time | :fair_so_far => Exit.out_of_time.code
  }
}
