// How the scripts start the built server.
import exec
import net
import tasks
import server/listener

pub fn server_command(port: net.Port, options: [Text], memory: Int) -> exec.Command {
  program = Env.get("PROGRAM") else panic("PROGRAM isn't set")
  arguments: List<Text> = [
    "STET_MEMORY={memory}",
    copy Str(program),
    "--listen",
    "127.0.0.1:{port}",
  ]
  exec.any_program("env", arguments + options)
}

pub fn with_server<E>(port: net.Port, options: [Text], memory: Int, exercise: fn() fails E) {
  command = server_command(port, options, memory)
  :started(server) = exec.start(command, exec.Start { output: :pipe, error: :pipe })
    else panic("the server didn't start")
  log = Exec.stream(server, :error) else panic("the server has no log")
  tasks.cancel_when(
    () => {
      if Exec.stream(server, :output)?.next() is none { panic("the server didn't start") }
      exercise()
      if exec.stop(server, :term, 10s) is not :exited(0) { panic("the server didn't stop cleanly") }
    },
    () => watch_log(log),
  )
}

// No connection may end in a panic, or be stopped for lack of memory.
fn watch_log(log: net.ConnId) {
  var lines = listener.wrap_outgoing(log, forever)
  loop {
    line = lines.read_line(1 << 20) catch _ { break }
    if line.contains("Panic") or line.contains("stopped") {
      panic("the server logged {line.utf8_lossy()}")
    }
  }

  _ = tasks.sleep(forever)
}
