// rescore TRAINING MAIL
//
// Trains the old filter and the new one on the same labeled mail, and compares them on other mail.
import cli
import io
import system
import ./mail { Message }
import ./mail_file
import ./report
import ./review { Review }
import ./training { Training }

// Rescores labeled mail, and explains where the old filter and the new one disagree.
data Options {
  training: cli.File,  // labeled mail to learn from
  mail: cli.File,      // labeled mail to rescore
}

Options is cli.Cli { training as "TRAINING", mail as "MAIL" }

data Failure { exit_code: u8, message: Text }

fn read_mail(file: cli.File) -> List<Message> {
  bytes = io.reader(file.path()).read_all() catch e {
    fail Failure { exit_code: 2, message: "{e.unquoted()}" }
  }

  mail_file.parse(bytes) catch e {
    fail Failure { exit_code: 1, message: "{file}:{e.number}: {e.problem.message}" }
  }
}

fn train(file: cli.File) -> Training {
  messages = read_mail(file)
  Training(messages) catch e {
    fail Failure { exit_code: 1, message: "{file}: there's no {e.label.name} mail to learn from" }
  }
}

fn run(options: Options) {
  training = train(options.training)
  reviews = read_mail(options.mail).map(message => Review(training, message))
  io.with_stdout(add => add(report.report(reviews))) catch e {
    fail Failure { exit_code: 3, message: "the output is incomplete: {e}" }
  }
}

fn main() -> u8 {
  options = cli.read<Options>("rescore") catch e { return cli.report(e) }
  run(options) catch failure {
    return io.report(failure.exit_code, "rescore: {system.unquoted_line(failure.message)}")
  }

  0
}
