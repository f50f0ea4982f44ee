// profile
//
// Answers each request on standard input.
import cli
import io
import ./request

const refused_exit_code = 1
const stream_exit_code = 3

// Cuts terrain profiles. Reads one request from each line of standard input, in metres:
// X1 Y1 X2 Y2 SPACING
data Options {}

Options is cli.Cli

// Answers until the input ends, and returns whether every request was accepted.
fn serve() -> Bool {
  var accepted_all = true
  io.each_stdin_line(line => {
    if line.trim().is_empty() { return }
    _ = request.parse(line) catch refusal {
      accepted_all = false
      return io.write_stdout("error: {refusal.message}\n")
    }

    io.write_stdout("ok\n")
  })

  accepted_all
}

fn main() -> u8 {
  _ = cli.read<Options>("profile") catch e { return cli.report(e) }
  accepted_all = serve() catch e { return io.report(stream_exit_code, "profile: {e}") }
  if accepted_all { 0 } else { refused_exit_code }
}
