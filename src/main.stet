import cli
import io
import ./neighborhood
import ./session { Session }

// Cross Kathmandu on the day dogs are honored, in search of somewhere to lie down.
data Options {
  seed: Int?,  // the number of the neighborhood to play, or leave it out for a random one
}

Options is cli.Cli { seed as "SEED" }

// A random seed is kept short, so that it's easy to pass on.
const random_seeds = 100_000

fn main() -> u8 {
  options = cli.read<Options>("blessed-dog") catch e { return cli.report(e) }
  seed = options.seed else Random.below(random_seeds)
  var session = Session(neighborhood.generate(seed)), input = io.stdin()
  Console.print(session.greeting(seed))
  while not session.has_quit {
    next = input.read_line() catch e { return io.report(2, "blessed-dog: {e}") }
    line = next else break
    Console.print(session.respond(line.utf8_lossy()))
  }

  0
}
