// The command: reads the alias table and the mailbox, and writes the mailbox and a summary.
import cli
import io
import system
import ./aliases { Aliases }
import ./gather
import ./mailbox
import ./summary { Summary }

// Nothing else writes a file or prints, apart from --help.
claim never uses files except [files.read, update_in_place]
claim never uses Stdout except [print_normalized, cli.read, cli.report]

// Rewrites the trailer keys in a mailbox of patches to their canonical forms. It prints the
// mailbox, and a summary on standard error. ALIASES has a line such as "acked = Acked-by" for each
// spelling. With no MAILBOX, it reads standard input.
data Options {
  aliases: cli.File,
  mailbox: cli.FileOrDash?,
  in_place: Bool,   // write the mailbox back to its file, and don't print it
  gather: Bool,     // also copy review trailers from replies onto the patches that they answer
  drop: List<Key>,  // remove the trailers with this key, in any of its spellings
}

type Key = Text where not it.is_empty() and not it.has(':'), "can't be empty or have a colon"

Options is cli.Cli {
  aliases as "ALIASES",
  mailbox as "MAILBOX",
  in_place as "-i --in-place",
  gather as "--gather",
  drop as "--drop KEY"
}

data Failure { exit_code: u8, message: Text }

fn bad_input(message: Str) -> Failure { Failure { exit_code: 1, message } }
fn read_failed(e: io.Error) -> Failure { Failure { exit_code: 2, message: "{e}" } }

fn write_failed(e: io.Error) -> Failure {
  Failure { exit_code: 3, message: "the mailbox couldn't be written: {e}" }
}

fn read_aliases(path: Path) -> Aliases {
  file = io.reader(path).read_all() catch e { fail read_failed(e) }
  aliases.parse(file) catch e {
    fail bad_input("alias table, line {e.line_number}: {e.problem.message()}")
  }
}

spec fn is_output(bytes: [u8], file: [u8], known: Aliases, gathers: Bool) -> Bool {
  if gathers {
    gather.normalize(file, known) returns it and bytes == it.bytes
  } else {
    mailbox.normalize(file, known) returns it and bytes == it.bytes
  }
}

fn normalize(file: [u8], known: Aliases, gathers: Bool) -> mailbox.Normalized {
  {
    if gathers { gather.normalize(file, known) } else { mailbox.normalize(file, known) }
  } catch e {
    fail bad_input("{e}")
  }
}

fn print_normalized(path: Path?, known: Aliases, gathers: Bool) -> Summary {
  // It prints the normalized form of what it read, and nothing else.
  claim if succeeds {
    any io.Reader.read_all(_) returned file {
      io.printed() is some(bytes) and is_output(bytes, file, known, gathers)
    }
  }

  file = io.reader_or_stdin(path).read_all() catch e { fail read_failed(e) }
  normalized = normalize(file, known, gathers)
  io.with_stdout(add => add(normalized.bytes)) catch e { fail write_failed(e) }
  normalized.summary
}

// Before an update reads, it makes a lock file in the mailbox's folder, which is a write too.
fn is_lock_refused(path: Path, e: io.Error) -> Bool {
  if e.reason is not :denied | :read_only | :full { return false }
  _ = io.open(path) catch _ { return false }
  true
}

// The file is replaced all at once, so a crash leaves either the old mailbox or the new one.
fn update_in_place(path: Path, known: Aliases, gathers: Bool) -> Summary {
  claim never uses files except [files.read, io.update]
  claim io.update.calls.size == 1 and if succeeds { io.update returned _ }

  var totals: Summary? = none
  io.update(path, contents => {
    // What it saves is the normalized form of what the file held.
    claim if succeeds {
      contents is some(file) and is_output(result, file, known, gathers)
    }

    normalized = normalize(contents else fail io.error(path, :missing), known, gathers)
    totals = normalized.summary
    normalized.bytes
  }) catch io.Error(e) {
    fail if totals is not none or is_lock_refused(path, e) {
      write_failed(e)
    } else {
      read_failed(e)
    }
  }

  totals else panic("an update that succeeds has read the file")
}

fn run(options: Options) -> Summary {
  claim if not options.in_place { update_in_place never called }
  claim before print_normalized(_, used, gathers) {
    gathers == options.gather and used.drops_just(options.drop)
  }

  claim before update_in_place(_, used, gathers) {
    gathers == options.gather and used.drops_just(options.drop)
  }

  claim print_normalized.calls.size + update_in_place.calls.size <= 1
  claim if succeeds {
    if options.in_place { update_in_place returned _ } else { print_normalized returned _ }
  }

  known = read_aliases(options.aliases.path()).dropping(options.drop)
  path = options.mailbox?.path()
  if not options.in_place { return print_normalized(path, known, options.gather) }

  file = path else fail Failure { exit_code: 2, message: "--in-place needs a MAILBOX file" }
  update_in_place(file, known, options.gather)
}

fn main() -> u8 {
  options = cli.read<Options>("trailers") catch e { return cli.report(e) }
  totals = run(options) catch failure {
    return io.report(failure.exit_code, "trailers: {system.unquoted_line(failure.message)}")
  }

  io.print_error(totals.report())
  0
}
