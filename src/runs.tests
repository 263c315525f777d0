import ./assembler

test "a second command undoes a run from the edges of what's accepted" {
  program = assembler.assemble("scratch r1\nbz r1, -2147483648\nexch r1, [r2]\nbnz r1, +2147483647")
  start = each(
    "r1=1 r2=-1 m65535=-1",
    "pc=-2147483648 jump=-2147483648 idle=3",
    "pc=2147483649 jump=2147483647 r1=1",
    "pc=0 idle=-3",
    "pc=3 idle=3",
  )
  request = Request {
    direction: each(Direction.all),
    inputs: start.words().map(input => "{input}"),
    steps: each(none, some(0), some(2), some(max_steps - 3)),
  }

  expect second_command_undoes(program, request)

  watched = Request { ..request, is_traced: true, breaks: ["1"], watches: ["m65535"] }
  expect second_command_undoes(program, watched) and watching_changes_nothing(program, watched)
}
