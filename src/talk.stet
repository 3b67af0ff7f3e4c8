// Handles one connection: it asks for a name, and then reads commands and sends what happens.
import net
import shared_state
import tasks
import server/listener
import ./batik { Palette }
import ./commands { max_name_size }
import ./news { Message }
import ./state { Action, Shared, output_for }
import ./wording

const max_line_size = 256

pub const options: listener.Options = listener.Options {
  max_connections: 250,
  idle_timeout: 5m,
  shutdown_timeout: 4s,
  memory_per_connection: 256 << 10,
  limits: tasks.Limits { cpu: :per_slice(10s), memory: 16 << 20 },
}

const greeting = """
  WHO TOOK MY B
  The composing room of the Morning Bugle. One machine, too few letters.

  """

const name_prompt = "What's your name?\n"
const farewell = "You hang up your apron.\n"

// However the connection ends, even in a panic, its Member is dropped and the player leaves.
unique type Member { name: Text } cleanup leave(name)

fn leave(name: Str) {
  shared_state.change(Shared, (state, tx) => state.leave(edit tx, name, Clock.monotonic()))
}

pub fn handle_connection(edit connection: listener.Connection) {
  connection.send(greeting + name_prompt)
  member = clock_in(edit connection) else return connection.send(farewell)
  connection.idle_timeout = forever  // A player may only watch. TCP keepalive drops a dead one.
  play(edit connection, member.name)
}

// Returns none if the caller quits instead.
fn clock_in(edit connection: listener.Connection) -> Member? {
  loop {
    connection.mark_idle()
    line = copy connection.read_line(max_line_size)
    command = commands.parse(line)
    if command == :quit { return none }
    if command == :help {
      connection.send(wording.help + name_prompt)
      continue
    }

    name = commands.parse_name(line) else {
      connection.send("A name is a letter, then letters or digits, {max_name_size} at most.\n")
      continue
    }

    if shared_state.change(Shared, (state, tx) => state.join(edit tx, name, Clock.monotonic())) {
      return Member { name }
    }

    connection.send("The name {name} is taken. What else do they call you?\n")
  }
}

fn play(edit connection: listener.Connection, name: Str) {
  var palette = Palette.color
  loop {
    outbox = shared_state.change(Shared, (state, _) => state.take_outbox(name))
    for message in outbox.messages { connection.send(render(message, palette)) }
    if outbox.has_overflowed { return connection.send("You've fallen too far behind.\n") }

    connection.mark_idle()
    line = connection.read_line_or(
      max_line_size,
      output_for(name),
      () => shared_state.read(Shared, state => state.has_output(name)),
    ) else continue

    command = commands.parse(line) else {
      connection.send("Can't hear you over the machine. Type: help\n")
      continue
    }

    match command {
      :move(move) => act(name, :move(move))
      :sit => act(name, :sit)
      :stand => act(name, :stand)
      :look => connection.send(
        shared_state.read(Shared, state => wording.look(state.room.value, name, Clock.monotonic()))
      )
      :who(letter) => connection.send(
        shared_state.read(Shared, state => wording.whereabouts(state.room.value, letter, name))
      )
      :cloth(from) => {
        stretch = shared_state.read(Shared, state => state.cloth.stretch(from))
        connection.send(wording.unroll(stretch, palette))
      }
      :show_in(chosen) => {
        palette = chosen
        connection.send("You'll see the cloth in {chosen.name} text.\n")
      }
      :help => connection.send(wording.help)
      :quit => return connection.send(farewell)
    }
  }
}

fn act(name: Str, action: Action) {
  shared_state.change(Shared, (state, tx) => state.act(edit tx, name, action, Clock.monotonic()))
}

fn render(message: Message, palette: Palette) -> Text {
  match message {
    :text(text) => text
    :panel(number) => {
      stamp = shared_state.read(Shared, state => copy state.cloth.at(number))
      wording.fresh_panel(stamp, number, palette)
    }
    :letter_back(letter) => wording.letter_back(letter)
  }
}

// The listener calls this whenever a connection ends, unless handle_connection returned normally.
pub fn send_goodbye(socket: net.Conn, reason: listener.EndReason) {
  match reason {
    :full => _ = Net.write(socket, "The room is packed to the door. Try again later.\n")
    :draining => _ = Net.write(socket, "The whistle blows. That's the morning over.\n")
    :too_long => _ = Net.write(socket, "That line is too long for the machine. Goodbye.\n")
    :idle | :stopped(_) | :closed | :aborted => {}
  }
}
