// Tests that the server keeps its secrets. No route shows or sets a seed, so an operator's programs
// do that while the server is down.
import server/saved_state
import server/saved_state_disk
import server/scenarios { run_command, send_sigterm, start }
import ./access
import ./main
import ./scenes { found_club, new_tree, sign_up }
import ./state { database }

with scenarios

fn print_seeds() {
  state = database.state()
  for key in state.trees.all().keys() { Console.print("{access.for_season(state, key).1.seed}") }
}

fn operator(program: Str) -> u8 {
  with saved_state.Store = saved_state_disk.open(database) {
    match program {
      "print-seeds" => print_seeds()
      else => panic("there's no such program")
    }
  }

  0
}

fn with_operator(scene: fn()) {
  scenarios.run(
    main.main,
    other_programs: program => operator(program) catch e { panic("{e}") },
    scene,
  )
}

fn offline(program: Str, argument: Str = "") -> Text {
  send_sigterm()
  ran = run_command(argument, program: program)
  expect ran.exit_code == 0
  start([])
  ran.stdout
}

// When seeds had 32 bits, the angles of a new sapling gave its seed away in under a minute.
test "there are too many seeds to try them all" {
  with_operator(() => {
    ann = sign_up("ann")
    club = found_club(ann)
    for _ in 0..24 { _ = new_tree(ann, club) }
    seeds = offline("print-seeds").lines().filter_map(line => line.to_u64())
    expect Set.of(seeds).size == 24
    for bit in 0..64 {
      expect 0 < seeds.count(seed => ((seed >> bit) & 1) == 1) < 24
    }
  })
}
