// replay-orders MAILBOX
import cli
import io
import extra/mbox
import ./mail
import ./report

// Replays a mailbox of sentencing orders by effective date, and prints each case's sentence.
data Options {
  mailbox: cli.FileOrDash,  // an mbox file, or - for standard input
}

Options is cli.Cli { mailbox as "MAILBOX" }

fn read_mailbox(path: Path?) -> List<mail.Message> {
  var input = io.reader_or_stdin(path)
  mail.read_mailbox(() => input.next())
}

fn main() -> u8 {
  options = cli.read<Options>("replay-orders") catch e { return cli.report(e) }

  // Part of a mailbox could lack a correction, so nothing is printed unless all of it was read.
  messages = read_mailbox(options.mailbox.path()) catch e {
    return match e {
      io.Error(reason) => io.report(2, "replay-orders: {reason}")
      mbox.FormatError(_) => io.report(2, "replay-orders: this isn't an mbox file")
      mbox.TooLargeError(_) => panic("messages have no size limit")
    }
  }

  written = report.write(messages)
  io.write_stdout(written.text) catch e {
    return io.report(3, "replay-orders: the report is incomplete: {e}")
  }

  if written.needs_review { 1 } else { 0 }
}
