// replay-orders MAILBOX
import cli
import io
import extra/mbox
import ./findings { calls_for_review }
import ./ledger { orders_in }
import ./mail
import ./report

// Replays a mailbox of sentencing orders by effective date, and prints each case's sentence.
data Options {
  mailbox: cli.FileOrDash,  // an mbox file, or - for standard input
}

Options is cli.Cli { mailbox as "MAILBOX" }

fn read_mailbox(path: Path?) -> List<mail.Message> {
  claim if succeeds { mail.read_mailbox returned result }

  var input = io.reader_or_stdin(path)
  mail.read_mailbox(() => input.next())
}

fn main() -> u8 {
  // A run can't end without reading the mailbox, unless its command is wrong or asks for help.
  claim read_mailbox called or cli.read<Options> failed _

  // The only report is that of a whole mailbox, and 0 means that none of it needs review.
  claim before io.write_stdout(_) { read_mailbox returned _ }
  claim if read_mailbox failed _ { result == 2 and io.printed() == [] }
  claim (result == 3) == io.write_stdout failed _
  claim every read_mailbox(_) returned messages {
    result == 3 or result == if calls_for_review(messages, orders_in(messages)) { 1 } else { 0 }
  }

  claim every read_mailbox(_) returned messages {
    result == 3 or io.printed() == report.write(messages).text.bytes
  }

  options = cli.read<Options>("replay-orders") catch e { return cli.report(e) }

  // Part of a mailbox could lack a correction, so nothing is printed unless all of it was read.
  messages = read_mailbox(options.mailbox.path()) catch e {
    return match e {
      io.Error(reason) => io.report(2, "replay-orders: {reason}")
      mbox.FormatError(_) => io.report(2, "replay-orders: this isn't an mbox file")
      mbox.TooLargeError(_) => panic("messages have no size limit")
    }
  }

  written = report.write(messages)
  io.write_stdout(written.text) catch e {
    return io.report(3, "replay-orders: the report is incomplete: {e}")
  }

  if written.needs_review { 1 } else { 0 }
}
