// Operators' listings, and the order of their answers.
import net
import tasks
import server/scenarios { main_host, wait, write_bytes }
import ./helpers {
  announce, join, nth_source, only_x, s, send, sign_in, sources, with_daemon, x_and_y,
}

test "an operator who doesn't read holds up only its own commands" with scenarios {
  with_daemon(() => {
    join(["a"])
    _ = send("a", List.filled_by(100, i => announce(i + 1, nth_source(i))).join(""))
    sign_in("slow")

    // That's over 1 MB of answers, and then a command whose effect others can see.
    var answers =
      write_bytes("slow", "SOURCES\n".repeat(400) + "ANNOUNCE 10.9.0.1 239.1.1.1\n", 0s).bytes()
    wait(2s)
    expect sources().size == 100

    answers.append(write_bytes("slow", "", 5s).bytes())
    expect answers.utf8_lossy().lines().size == 400 * 101 + 1
    expect sources().size == 101
  })
}

test "an operator who sends everything at once and closes its side is still answered in full"
    with scenarios {
  with_daemon(only_x, () => {
    join(["a"])
    _ = send("a", announce(1, s, "x"))
    answers = main_host().run_function(() => {
      connection = net.connect("127.0.0.1", 8090)
      connection.add("LOGIN the-operators-secret\nSOURCES\nCLEAR x\nSOURCES\nROUTES\n")
      Net.shutdown(connection)
      var heard = List<u8>()
      tasks.limit_waits(1s, () => while connection.next() is some(bytes) { heard.append(bytes) })
      heard.utf8_lossy()
    })

    expect answers.lines()[..] is ["OK", "OK 1", source, "OK 1", "OK 0", "OK 1", "x a"]
      and source.starts_with("x {s} 1 a ")
  })
}

type Ask = announce | sources | drops | routes | peers | nonsense

test "operators who ask at the same time each get whole answers, in the order of their commands" (
  scripts: [[Ask; 5]; 3],
) with scenarios {
  set_time_limit(120s)
  with_daemon(x_and_y, () => {
    for i in 0..3 { sign_in("operator {i}") }
    heard = tasks.map_index(3, i => {
      commands = List.filled_by(5, at => match scripts[i][at] {
        :announce => "ANNOUNCE 10.{i}.0.{at} 239.1.1.1\n"
        other => "{other.name.upper_ascii()}\n"
      })

      send("operator {i}", commands.join(""))
    })

    for i, script in scripts {
      var rest = heard[i].lines().map(line => copy line)
      for at, command in script {
        size = if command is :announce | :nonsense {
          0
        } else {
          rest[0][3..].to_int() else panic("there's no count")
        }

        answer = replace(edit rest, copy rest[size + 1..])[..size + 1].join("\n")
        match command {
          :announce => { expect answer.starts_with("OK 18") }
          :sources => {
            expect answer.count("\nm 10.") == size
            expect answer.count("\nm 10.{i}.") == script[..at].count(each => each is :announce)
          }
          :drops => { expect answer == "OK 0" }
          :routes => { expect answer == "OK 2\nx a\ny a" }
          :peers => { expect answer == "OK 4\na down\nb down\nc down\nz down" }
          :nonsense => { expect answer == "ERR bad_command" }
        }
      }

      expect rest.is_empty()
    }
  })
}
