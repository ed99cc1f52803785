// splitleaks [OPTIONS] TRAIN [VALIDATION...] TEST
import cli
import io
import system
import ./json_report
import ./overlap
import ./refusal { Refusal, unread_line }
import ./rules { Rules, parse_patterns, parse_pins, parse_weights }
import ./scan { Omission }
import ./survey { Survey, Verdict }
import ./text_report

// Finds examples that are connected across data splits. Name the training folder first.
data Options {
  folders: List<cli.File>,  // the splits, with the training one first
  sources: List<Text>,      // how to read a source from a file's name, such as '{*}_*'
  labels: List<Text>,       // how to read a label, if it isn't the first folder below the split
  sizes: Text?,             // the intended proportions, such as 80,10,10, if they aren't today's
  by_label: Bool,           // keep each label's share in every split
  pins: List<Text>,         // keep the examples that fit in their splits, such as '*.checked'
  max_leaks: Size?,         // show at most N leaks of each group
  json: Bool,               // print the report as JSON
} where folders.size >= 2, "name two split folders or more"

Options is cli.Cli {
  folders as "FOLDER"
  sources as "-s --source PATTERN"
  labels as "-l --label PATTERN"
  sizes as "--sizes NUMBERS"
  pins as "--pin PATTERN"
}

fn run_survey(options: Options) -> Survey {
  rules = Rules {
    sources: parse_patterns(options.sources),
    labels: parse_patterns(options.labels),
    weights: options.sizes.map(text => parse_weights(text, options.folders.size)),
    is_by_label: options.by_label,
    pins: parse_pins(options.pins),
  }

  folders = options.folders.map(folder => folder.path())
  overlap.check_apart(folders)
  Survey.of(folders, rules)
}

fn print_report(survey: Survey, options: Options) {
  io.with_stdout(add => if options.json {
    json_report.write(survey, options.max_leaks, add)
  } else {
    text_report.write(survey, options.max_leaks, add)
  })
}

fn complain(exit_code: u8, message: Str) -> u8 {
  io.report(exit_code, "splitleaks: {system.unquoted_line(message)}")
}

fn name_unread(omission: Omission) { _ = complain(2, unread_line(omission)) }

fn refuse(refusal: Refusal) -> u8 {
  claim result == 2 and every omission in refusal.unread { name_unread(omission) called }

  for line in refusal.cause.lines() { _ = complain(2, line) }
  for omission in refusal.unread { name_unread(omission) }
  2
}

fn main() -> u8 {
  claim never uses files except [files.read]

  // These are README.md's exit codes.
  claim every Survey.of(_, _) returned survey {
    is_complete = survey.unread.size == 0 and print_report returned _
    result == if not is_complete { 3 } else if survey.has_fault() { 1 } else { 0 }
  }

  claim if run_survey failed _ { result == 2 }

  // A run that's refused still names what its listing couldn't read.
  claim after scan.list_splits(_) returned listing {
    print_report called or every omission in listing.unread { name_unread(omission) called }
  }

  // There's no other way to exit with 0, apart from --help.
  claim result != 0
    or cli.report called
    or any Survey.of(_, _) returned survey {
      any print_report(printed, _) returned _ { identical(printed, survey) }
    }

  options = cli.read<Options>("splitleaks", reject_repeats: true) catch e { return cli.report(e) }
  survey = run_survey(options) catch e {
    return match e {
      Refusal(refusal) => refuse(refusal)
      io.Error(error) => complain(2, error.unquoted())
    }
  }

  print_report(survey, options) catch e {
    return complain(Verdict.incomplete.exit_code, "the report is incomplete: {e.reason}")
  }

  survey.verdict().exit_code
}
