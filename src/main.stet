// rescore [OPTIONS] TRAINING MAIL
//
// Trains the old filter and the new one on the same labeled mail, and compares them on other mail.
import cli
import io
import system
import ./mail { Message }
import ./mail_file
import ./report
import ./review { Review }
import ./settings { ClueLimit, JunkOption, JunkThreshold, Settings, defaults }
import ./suggest
import ./threshold { Threshold }
import ./training { Training }

// Rescores labeled mail, and explains where the old filter and the new one disagree.
data Options {
  choices: Choices,
  training: cli.File,  // labeled mail to learn from
  mail: cli.File,      // labeled mail to rescore
}

Options is cli.Cli { training as "TRAINING", mail as "MAIL" }

// A value is kept in a list so that cli checks each use of its option, and not just the last.
data Choices {
  balance: Bool,  // stop the larger training pile from making its words look well tried
  clues: List<ClueLimit>,  // use the N strongest words (default 15)
  junk_above: List<JunkOption>,  // junk a score above X, from 0.5 to 0.9999 (default 0.9)
  inbox_below: List<Threshold>,  // send a score below Y to the inbox, at most X (default 0.2)
  suggest: Bool,  // in place of the report, compare 24 settings on MAIL
}
  where not suggest
      or (not balance and clues.is_empty() and junk_above.is_empty() and inbox_below.is_empty()),
    "--suggest can't be given with --balance, --clues, --junk-above or --inbox-below",
    are_at_most(inbox_below, chosen_junk_threshold(junk_above)),
    "--inbox-below can't be above the junk threshold"

fn chosen_junk_threshold(given: [JunkOption]) -> JunkThreshold {
  given.last()?.threshold else defaults.junk_above
}

fn are_at_most(inbox_thresholds: [Threshold], junk_above: JunkThreshold) -> Bool {
  inbox_thresholds.all(inbox_below => inbox_below.ten_thousandths <= junk_above.ten_thousandths)
}

Choices is cli.Cli {
  clues as "--clues N", junk_above as "--junk-above X", inbox_below as "--inbox-below Y"
}

fn Choices.settings(self) -> Settings {
  Settings {
    balance: @balance,
    clues: @clues.last() else defaults.clues,
    junk_above: chosen_junk_threshold(@junk_above),
    inbox_below: @inbox_below.last() else defaults.inbox_below,
  }
}

data OptionsWithAnyFiles { choices: Choices, files: List<Text> }

OptionsWithAnyFiles is cli.Cli { files as "FILE" }

fn read_options() -> Options {
  cli.read<Options>("rescore") catch e {
    // An option whose value was forgotten takes a file's name in its place. cli counts the files
    // before it checks the values, so it would blame the file and not the option.
    if e.reason == :too_few {
      _ = cli.parse<OptionsWithAnyFiles>("rescore", Env.args().map(word => word[..]))
    }

    fail e
  }
}

data Failure { exit_code: u8, message: Text }

fn read_file(file: cli.File) -> List<u8> {
  io.reader(file.path()).read_all() catch e {
    fail Failure { exit_code: 2, message: "{e.unquoted()}" }
  }
}

fn parse_mail(file: cli.File, bytes: [u8]) -> List<Message> {
  mail_file.parse(bytes) catch e {
    fail Failure { exit_code: 1, message: "{file}:{e.number}: {e.problem.message}" }
  }
}

fn train(file: cli.File, bytes: [u8]) -> Training {
  messages = parse_mail(file, bytes)
  Training(messages) catch e {
    fail Failure { exit_code: 1, message: "{file}: there's no {e.label.name} mail to learn from" }
  }
}

fn rescore(options: Options) -> Text {
  settings = options.choices.settings()
  training = train(options.training, read_file(options.training))
  messages = parse_mail(options.mail, read_file(options.mail))
  report.report(messages.map(message => Review(training, message, settings)), settings)
}

fn compare_settings(options: Options) -> Text {
  // Either file may be a pipe, so each is read just once.
  training_bytes = read_file(options.training)
  training = train(options.training, training_bytes)
  mail_bytes = read_file(options.mail)
  if mail_bytes == training_bytes {
    fail Failure {
      exit_code: 1,
      message: "{options.training} and {options.mail} hold the same mail, "
        + "so try settings on mail that wasn't used for training",
    }
  }

  messages = parse_mail(options.mail, mail_bytes)
  comparison = suggest.compare(training, messages) catch e {
    fail Failure {
      exit_code: 1,
      message: "{options.mail}: there's no {e.label.name} mail to try settings on",
    }
  }

  report.suggestion(comparison)
}

fn run(options: Options) {
  output = if options.choices.suggest { compare_settings(options) } else { rescore(options) }
  io.with_stdout(add => add(output)) catch e {
    fail Failure { exit_code: 3, message: "the output is incomplete: {e}" }
  }
}

fn main() -> u8 {
  options = read_options() catch e { return cli.report(e) }
  run(options) catch failure {
    return io.report(failure.exit_code, "rescore: {system.unquoted_line(failure.message)}")
  }

  0
}
